// The routes for what a reshuffle is planned from, besides the accounts: the roster and the pins.
import error
import json { Json }
import server/http { Request, Response }
import server/verbs { Verbs }
import ./access { Analyst, Director, Manager, Planner }
import ./book { Id, Name }
import ./pins { Pin }
import ./roster { max_representatives, Percent, Regions, Representative, Target }
import ./state { database }

pub fn add_routes(edit router: http.Router<Text>) {
  router.read("GET /roster", show_roster)
  router.read("GET /pins", list_pins)
  router.write("PUT /accounts/:id/pin", pin)
  router.write("DELETE /accounts/:id/pin", unpin)
  router.write("DELETE /accounts/:id/pins", clear_pins)
  router.with(http.Options { max_body: 8 << 20, cpu: 10s }, group => {
    group.write("PUT /roster", replace_roster)
  })
}

data RosterEntry {
  id: Id,
  name: Name,
  regions: Regions,
  target: Target,
  tolerance_percent: Percent = 10,
}

data WholeRoster is Json { representatives: List<RosterEntry> }

fn show_roster(_: Planner, request: Request) -> WholeRoster {
  database.read(request, state => {
    representatives = state.roster().map((id, person) => {
      Representative { name, regions, target, tolerance_percent } = person
      RosterEntry { id, name, regions, target, tolerance_percent }
    })

    WholeRoster { representatives }
  })
}

fn replace_roster(analyst: Analyst, request: Request, sent: WholeRoster) -> Response {
  entries = sent.representatives
  ids = Set.of(entries.map(entry => entry.id))
  error.check(
    1 <= entries.size <= max_representatives,
    "a roster has 1 to 1,000 people",
    "roster_size",
  )
  error.check(ids.size == entries.size, "the roster has an id twice", "listed_twice")

  database.write(request, analyst.by, (state, _) => {
    spec before = state.representatives
    state.representatives.clear()
    for entry in entries {
      invariant state.representatives.has_same_origin(before)

      RosterEntry { id, name, regions, target, tolerance_percent } = entry
      state.representatives.put(id, Representative { name, regions, target, tolerance_percent })
    }

    http.empty(204)
  })
}

pub fn not_on_roster() -> error.Error {
  error.conflict("that representative isn't on the roster", code: "not_on_roster")
}

data PinList is Json { pins: List<Pin> }

fn list_pins(_: Planner, request: Request) -> PinList {
  database.read(request, state => PinList { pins: state.all_pins() })
}

data NewPin is Json { representative: Id }

// A pin that conflicts with another, or with a deal, is saved, and the next proposal reports it.
fn pin(manager: Manager, request: Request, id: Id, new: NewPin) -> Response {
  database.write(request, manager.by, (state, tx) => {
    if not state.accounts.has(id) { fail error.not_found() }
    if not state.representatives.has(new.representative) { fail not_on_roster() }
    state.pins.put((id, tx.user_id), new.representative)
    http.empty(204)
  })
}

fn unpin(manager: Manager, request: Request, id: Id) -> Response {
  database.write(request, manager.by, (state, tx) => {
    if not state.pins.has((id, tx.user_id)) { fail error.not_found() }
    state.pins.remove((id, tx.user_id))
    http.empty(204)
  })
}

fn clear_pins(director: Director, request: Request, id: Id) -> Response {
  database.write(request, director.by, (state, _) => {
    if not state.accounts.has(id) { fail error.not_found() }
    state.remove_pins(state.pins.keys_in(:under(id)))
    http.empty(204)
  })
}
