// Logging in, and the administrator's routes. Nobody signs up by themselves.
import json { Json }
import server/http { Anyone, Created, NoLimit, Reply, Request, Response, SignedIn, Staff }
import server/members
import server/verbs { Verbs }
import ./state { database, Role, User }

pub fn add_routes(edit router: http.Router<Text>) {
  router.write("POST /logout", log_out)

  // These hash a password, so they get a longer time limit.
  router.with(members.slow, group => {
    group.write("POST /login", log_in)
    group.write("POST /users", add)
  })
}

// server/members limits guesses itself.
fn log_in(_: Anyone<NoLimit>, request: Request) -> Response {
  members.log_in_by_name(request, database)
}

fn log_out(caller: SignedIn<Text>, request: Request) -> Response {
  members.log_out(request, caller, database)
}

data NewUser is Json { name: Text, password: Text, role: Role }
data UserView is Json { id: Text, name: Text, role: Role }

fn add(admin: Staff<Text>, request: Request, new: NewUser) -> Response {
  password = members.hash_password(new.password, database)
  database.write(request, admin, (state, tx) => {
    member = members.add_account(edit tx, new.name, password, database)
    state.users.insert(member.id, User { name: member.name, role: new.role })
    Created(UserView { id: member.id, name: member.name, role: new.role }).respond()
  })
}
