// The routes for the roster.
import error
import json { Json }
import server/http { Request, Response }
import server/verbs { Verbs }
import ./access { Analyst, Planner }
import ./book { Id, Name }
import ./roster { max_representatives, Percent, Regions, Representative, Target }
import ./state { database }

pub fn add_routes(edit router: http.Router<Text>) {
  router.read("GET /roster", show_roster)
  router.with(http.Options { max_body: 8 << 20, cpu: 10s }, group => {
    group.write("PUT /roster", replace_roster)
  })
}

data RosterEntry {
  id: Id,
  name: Name,
  regions: Regions,
  target: Target,
  tolerance_percent: Percent = 10,
}

data WholeRoster is Json { representatives: List<RosterEntry> }

fn show_roster(_: Planner, request: Request) -> WholeRoster {
  database.read(request, state => {
    representatives = state.roster().map((id, person) => {
      Representative { name, regions, target, tolerance_percent } = person
      RosterEntry { id, name, regions, target, tolerance_percent }
    })

    WholeRoster { representatives }
  })
}

fn replace_roster(analyst: Analyst, request: Request, sent: WholeRoster) -> Response {
  entries = sent.representatives
  ids = Set.of(entries.map(entry => entry.id))
  error.check(
    1 <= entries.size <= max_representatives,
    "a roster has 1 to 1,000 people",
    "roster_size",
  )
  error.check(ids.size == entries.size, "the roster has an id twice", "listed_twice")

  database.write(request, analyst.by, (state, _) => {
    spec before = state.representatives
    state.representatives.clear()
    for entry in entries {
      invariant state.representatives.has_same_origin(before)

      RosterEntry { id, name, regions, target, tolerance_percent } = entry
      state.representatives.put(id, Representative { name, regions, target, tolerance_percent })
    }

    http.empty(204)
  })
}
