// Who is calling, and what they may do.
import json { Json }
import server/api_keys_sql
import server/auth
import server/http
import server/members_sql
import server/verbs

// In order of rank, since the library knows a role by its number. Each may do what those before it
// may.
pub type Role = dispatcher | officer | admin
pub Role is Json

// A handler's first parameter is one of these.
pub type Dispatcher = http.SignedIn<Text>
pub type Officer = verbs.HasRole<Text, 1>
pub type Admin = http.Staff<Text>

// A station's key only works on a route with these options, and a person's session doesn't.
pub const for_terminals = http.Options { caller_kinds: ["device"] }
pub type Terminal = http.SignedIn<Text>

pub const accounts = members_sql.Accounts {}

// A person sends a session's token, and a terminal sends its station's key.
pub fn sign_in(request: http.SignInRequest) -> auth.SignIn<Text> {
  person = members_sql.identify_caller(request, accounts)
  if person is not :unknown { return person }
  api_keys_sql.by_api_key(request.bearer(), members_sql.account_of)
}
