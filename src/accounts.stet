// The routes for accounts. Nobody signs up alone: the administrator adds each person, with a role
// that never changes.
import error
import json { Json }
import server/account
import server/http { Anyone, Created, NoLimit, Reply, Request, Response, SignedIn, Staff }
import server/members
import server/verbs { Verbs }
import ./paging { Page, Paging }
import ./state { administrator_rank, database, Person, Role }

pub fn add_routes(edit router: http.Router<Text>) {
  router.write("POST /logout", log_out)
  router.read("GET /me", show_own)
  router.read("GET /accounts", list)
  router.write("DELETE /accounts/:id", remove)

  // These hash a password, so they get a longer time limit.
  router.with(members.slow, group => {
    group.write("POST /login", log_in)
    group.write("PUT /me/password", change_password)
    group.write("POST /accounts", add)
  })
}

// Adds the administrator that the settings name, if that name is unused. The earlier ones go in the
// same change, so no crash leaves two or none. A replaced administrator's name stays used, but a
// removed engineer's, product owner's or maker's doesn't.
pub fn replace_administrator() {
  members.add_admin_from_env_with(
    "ADMIN_NAME",
    "ADMIN_PASSWORD",
    database,
    administrator_rank,
    (draft, added) => {
      for member in draft.tx.members.list().items {
        if member.role >= administrator_rank and member.id != added.id {
          // No caller outranks an administrator. Whoever starts the service is trusted with this.
          members.remove_account(edit draft.tx, member.id, members.allowed_by_app(), database)
        }
      }
    },
  )
}

// server/members limits the rate of logins itself.
fn log_in(_: Anyone<NoLimit>, request: Request) -> Response {
  members.log_in_by_name(request, database)
}

fn log_out(caller: SignedIn<Text>, request: Request) -> Response {
  members.log_out(request, caller, database)
}

data PasswordChange is Json { old_password: account.Password, new_password: account.Password }

// This ends the caller's sessions, and the library adds a new token to the response.
fn change_password(caller: SignedIn<Text>, request: Request, change: PasswordChange) -> Response {
  members.new_password(
    request,
    caller,
    change.old_password,
    change.new_password,
    database,
    (_, member) => { http.json_of(200, member) },
  )
}

type RoleName = engineer | product_owner | maker
data AccountView is Json { id: Text, name: Text, role: RoleName, maker_id: Text? = none }

fn view(id: Str, person: Person) -> AccountView {
  name = person.name
  match person.role {
    :engineer => AccountView { id, name, role: :engineer }
    :product_owner => AccountView { id, name, role: :product_owner }
    :maker(maker_id) => AccountView { id, name, role: :maker, maker_id }
  }
}

fn show_own(caller: SignedIn<Text>) -> AccountView {
  view(caller.id, error.found(database.state().people.get(caller.id)))
}

fn list(_: Staff<Text>, request: Request, wanted: Paging) -> Page<AccountView> {
  database.read(request, state => {
    Page(state.people.all().page(wanted.from, wanted.limit, (id, person) => view(id, person)))
  })
}

data NewAccount is Json { name: Text, password: Text, role: RoleName, maker_id: Text? = none }

fn NewAccount.full_role(self) -> Role {
  match (@role, @maker_id) {
    (:engineer, none) => :engineer
    (:product_owner, none) => :product_owner
    (:maker, some(maker_id)) => :maker(maker_id)
    else => fail error.bad_request("send a maker_id for a maker's account, and for no other")
  }
}

fn add(caller: Staff<Text>, request: Request, new: NewAccount) -> Response {
  role = new.full_role()
  password = members.hash_password(new.password, database)
  database.write(request, caller, (state, tx) => {
    if role is :maker(maker_id) and not state.makers.has(maker_id) {
      fail error.not_found("there's no such maker")
    }

    member = members.add_account(edit tx, new.name, password, database)
    person = Person { name: member.name, role }
    state.people.insert(member.id, person)
    Created(view(member.id, person)).respond()
  })
}

// What the person reported, verified or granted stays, under their name.
fn remove(caller: Staff<Text>, request: Request, id: Str) -> Response {
  database.write(request, caller, (state, tx) => {
    if not state.people.has(id) { fail error.not_found() }
    members.remove_account(edit tx, id, members.as_staff(caller), database)
    state.people.remove(id)
    http.empty(204)
  })
}
