// Who is calling, and what they may do.
import json { Json }
import server/auth
import server/http
import server/members_sql

// In order of rank, since the library knows a role by its number. Each may do what those before it
// may.
pub type Role = dispatcher | officer | admin
pub Role is Json

// A handler's first parameter is one of these.
pub type Dispatcher = http.SignedIn<Text>
pub type Admin = http.Staff<Text>

pub const accounts = members_sql.Accounts {}

pub fn sign_in(request: http.SignInRequest) -> auth.SignIn<Text> {
  members_sql.identify_caller(request, accounts)
}
