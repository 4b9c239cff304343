// Who may do what. A handler takes one of these callers, so a request is refused before its body
// is read. A user's role never changes. `State.rules` tests it again for a change of users, owners,
// the roster or pins, and for an acceptance.
import error
import server/http { SignedIn }
import server/verbs { NoDatabase }
import ./state { database, Role }

fn not_allowed() -> error.Error {
  error.forbidden("your role doesn't allow that", code: "not_allowed")
}

fn permit(by: SignedIn<Text>, roles: [Role]) {
  is_allowed = database.state().role_of(by.id) is some(role) and roles.has(role)
  if not is_allowed { fail not_allowed() }
}

// Anyone who takes part in planning a reshuffle, and so may read all of it.
pub check Planner { pub readonly by: SignedIn<Text> }

pub Planner is verbs.Caller<Text> {
  checks = ["analyst, manager or director"]
  fn admit(take by: SignedIn<Text>, _given: (), edit _tx: NoDatabase) -> Planner {
    permit(by, [:analyst, :manager, :director])
    Planner { by }
  }
}

pub check Analyst { pub readonly by: SignedIn<Text> }

pub Analyst is verbs.Caller<Text> {
  checks = ["analyst"]
  fn admit(take by: SignedIn<Text>, _given: (), edit _tx: NoDatabase) -> Analyst {
    permit(by, [:analyst])
    Analyst { by }
  }
}

pub check Director { pub readonly by: SignedIn<Text> }

pub Director is verbs.Caller<Text> {
  checks = ["director"]
  fn admit(take by: SignedIn<Text>, _given: (), edit _tx: NoDatabase) -> Director {
    permit(by, [:director])
    Director { by }
  }
}

pub check Manager { pub readonly by: SignedIn<Text> }

pub Manager is verbs.Caller<Text> {
  checks = ["manager"]
  fn admit(take by: SignedIn<Text>, _given: (), edit _tx: NoDatabase) -> Manager {
    permit(by, [:manager])
    Manager { by }
  }
}

// They may read their own handovers, and nothing else. `id` is theirs on the roster.
pub check Representative { pub readonly id: Text }

pub Representative is verbs.Caller<Text> {
  checks = ["representative"]
  fn admit(take by: SignedIn<Text>, _given: (), edit _tx: NoDatabase) -> Representative {
    id = database.state().users.get(by.id)?.roster_id else fail not_allowed()
    Representative { id }
  }
}
