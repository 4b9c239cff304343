// Logging in, and the administrator's routes. Nobody signs up by themselves.
import error
import json { Json }
import server/account { Password }
import server/http { Anyone, Created, NoLimit, Reply, Request, Response, SignedIn, Staff }
import server/members
import server/verbs { Verbs }
import ./book { Id }
import ./state { database, Role, User }

pub fn add_routes(edit router: http.Router<Text>) {
  router.write("POST /logout", log_out)
  router.read("GET /users", list)

  // A manager may have many thousands of pins to remove.
  router.with(http.Options { cpu: 10s }, group => group.write("DELETE /users/:id", remove))

  // These hash a password, so they get a longer time limit.
  router.with(members.slow, group => {
    group.write("POST /login", log_in)
    group.write("POST /users", add)
    group.write("PUT /me/password", change_password)
  })
}

// server/members limits guesses itself.
fn log_in(_: Anyone<NoLimit>, request: Request) -> Response {
  members.log_in_by_name(request, database)
}

fn log_out(caller: SignedIn<Text>, request: Request) -> Response {
  members.log_out(request, caller, database)
}

data NewPassword is Json { old_password: Password, new_password: Password }

fn change_password(caller: SignedIn<Text>, request: Request, sent: NewPassword) -> Response {
  members.new_password(
    request,
    caller,
    sent.old_password,
    sent.new_password,
    database,
    (_, member) => member.to_response(),
  )
}

data NewUser is Json { name: Text, password: Text, role: Role, roster_id: Id? = none }
data UserView is Json { id: Text, name: Text, role: Role, roster_id: Text? }

fn view(id: Str, user: User) -> UserView {
  UserView { id, name: user.name, role: user.role, roster_id: user.roster_id }
}

fn add(admin: Staff<Text>, request: Request, new: NewUser) -> Response {
  error.check(
    (new.role is :representative) == (new.roster_id is not none),
    "a representative needs a roster_id, and nobody else has one",
    "bad_roster_id",
  )

  password = members.hash_password(new.password, database)
  database.write(request, admin, (state, tx) => {
    member = members.add_account(edit tx, new.name, password, database)
    user = User { name: member.name, role: new.role, roster_id: new.roster_id }
    state.users.insert(member.id, user)
    Created(view(member.id, user)).respond()
  })
}

data UserList is Json { users: List<UserView> }

fn list(_: Staff<Text>, request: Request) -> UserList {
  database.read(request, state => UserList {
    users: state.users.all().map(row => view(row.key(), row.value())),
  })
}

// A manager's pins go with them, since nobody is left to answer for those.
fn remove(admin: Staff<Text>, request: Request, id: Str) -> Response {
  database.write(request, admin, (state, tx) => {
    if not state.users.has(id) { fail error.not_found() }
    members.remove_account(edit tx, id, members.as_staff(admin), database)
    state.users.remove(id)
    state.remove_pins(state.pins.all_with_key(it => it.manager, id).keys())
    http.empty(204)
  })
}
