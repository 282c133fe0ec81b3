// The accounts of the people who work at the dispatch centre.
import error
import json { Json }
import server/account
import server/db { Tx }
import server/http { Anyone, NoLimit, Request, Response }
import server/idempotency_sql
import server/members { Member }
import server/members_sql
import server/verbs { Verbs }
import ./access { Admin, Dispatcher, Role, accounts }

pub fn add_routes(edit router: http.Router<Text>) {
  router.write("POST /logout", log_out)
  router.read("GET /accounts", list_accounts)
  router.change("DELETE /accounts/:id", remove_account)

  // These hash a password, so they get a longer time limit.
  router.with(members.slow, group => {
    group.write("POST /login", log_in)
    group.write("PUT /password", change_password)
    group.write("POST /accounts", add_account)
  })
}

pub fn add_first_admin() {
  members.add_admin_from_env("ADMIN_NAME", "ADMIN_PASSWORD", accounts, role: Int(Role.admin))
}

data Account is Json { id: Text, name: Text, role: Role }

fn account_of(member: Member) -> Account {
  Account { id: member.id, name: member.name, role: Role.all[member.role] }
}

// server/members slows a guesser down by itself.
fn log_in(_: Anyone<NoLimit>, request: Request) -> Response {
  members.log_in(request, members.login_in(request, "name"), accounts, (_, member) => {
    http.json(200, json.encode(account_of(member)))
  })
}

fn log_out(caller: Dispatcher, request: Request) -> Response {
  members.log_out(request, caller, accounts)
}

data NewPassword is Json { old_password: account.Password, password: account.Password }

// All of the caller's sessions end, and the reply has the token of a new one.
fn change_password(caller: Dispatcher, request: Request, new: NewPassword) -> Response {
  members.new_password(request, caller, new.old_password, new.password, accounts, (_, member) => {
    http.json(200, json.encode(account_of(member)))
  })
}

data NewAccount is Json { name: Text, password: Text, role: Role }

fn add_account(admin: Admin, request: Request, new: NewAccount) -> Response {
  hash = members.hash_password(new.password, accounts)
  idempotency_sql.write(request, http.caller_of_staff(admin), tx => {
    member = members.add_account(edit tx, new.name, hash, accounts)
    members.set_role(edit tx, member.id, Int(new.role), members.as_staff(admin), accounts)
    http.json(201, json.encode(Account { id: member.id, name: member.name, role: new.role }))
  })
}

data Accounts is Json { items: List<Account> }

fn list_accounts(_: Admin) -> Accounts {
  Accounts { items: members_sql.list().items.map(account_of) }
}

// `as_staff` wouldn't cover another admin. The sender is always left, since the library locks their
// account until the commit. So if two remove each other, Postgres breaks the deadlock after a
// second, and the one that it runs again gets 401.
fn remove_account(admin: Admin, edit tx: Tx, id: Str) {
  if id == admin.id {
    fail error.forbidden("you can't remove your own account", code: "outranked")
  }

  members.remove_account(edit tx, id, members.allowed_by_app(), accounts)
}
