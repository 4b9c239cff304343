// The routes for the handover lists of accepted proposals.
import error
import json { Json }
import server/http { Request }
import server/verbs { Verbs }
import ./access { Planner, Representative }
import ./moves { Handover, handovers_for }
import ./proposals { MoveView, view_moves }
import ./state { database, State }

pub fn add_routes(edit router: http.Router<Text>) {
  router.with(http.Options { cpu: 10s }, group => {
    group.read("GET /proposals/:id/handovers", list)
    group.read("GET /proposals/:id/handovers/:representative", show)
    group.read("GET /me/handovers", list_own)
  })
}

data HandoverView is Json {
  proposal: Text,
  representative: Text,
  hands_over: List<MoveView>,
  takes_on: List<MoveView>,
}

data HandoverList is Json { handovers: List<HandoverView> }

fn view(proposal: Str, representative: Str, handover: Handover) -> HandoverView {
  HandoverView {
    proposal,
    representative,
    hands_over: view_moves(handover.hands_over),
    takes_on: view_moves(handover.takes_on),
  }
}

fn handovers_of(state: State, id: Str) -> Map<Text, Handover> {
  proposal = error.found(state.proposals.get(id))
  if proposal.accepted is none {
    fail error.conflict("the proposal hasn't been accepted", code: "not_accepted")
  }

  roster = proposal.report.workloads.map(load => load.representative)
  state.moves.read(id, moves => handovers_for(roster, moves))
    else panic("every proposal has its moves")
}

fn list(_: Planner, request: Request, id: Str) -> HandoverList {
  database.read(request, state => {
    HandoverList {
      handovers: handovers_of(state, id).map((person, handover) => view(id, person, handover)),
    }
  })
}

fn show(_: Planner, request: Request, id: Str, representative: Str) -> HandoverView {
  database.read(request, state => {
    view(id, representative, error.found(handovers_of(state, id).get(representative)))
  })
}

// The caller's list from each reshuffle that they were part of, newest first.
fn list_own(caller: Representative, request: Request) -> HandoverList {
  database.read(request, state => {
    var handovers = List<HandoverView>()
    for id in state.proposals.all_with_key(it => it.status, "accepted").reversed().keys() {
      if handovers_of(state, id).get(caller.id) is some(own) {
        handovers.push(view(id, caller.id, own))
      }
    }

    HandoverList { handovers }
  })
}
