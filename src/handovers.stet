// The routes for the handover lists of accepted proposals.
import error
import json { Json }
import server/http { Request }
import server/verbs { Verbs }
import ./access { Planner, Representative }
import ./moves { Handover, handovers_for }
import ./plans { Plan }
import ./proposals { shows_moves, MoveView, view_moves }
import ./state { database, State }

pub fn add_routes(edit router: http.Router<Text>) {
  router.with(http.Options { cpu: 10s }, group => {
    group.read("GET /proposals/:id/handovers", list)
    group.read("GET /proposals/:id/handovers/:representative", show)
    group.read("GET /me/handovers", list_own)
  })
}

data HandoverView is Json {
  proposal: Text,
  representative: Text,
  hands_over: List<MoveView>,
  takes_on: List<MoveView>,
}

data HandoverList is Json { handovers: List<HandoverView> }

fn view(proposal: Str, representative: Str, handover: Handover) -> HandoverView {
  claim result.proposal == proposal and result.representative == representative
  claim shows_moves(result.hands_over, handover.hands_over)
  claim shows_moves(result.takes_on, handover.takes_on)

  HandoverView {
    proposal,
    representative,
    hands_over: view_moves(handover.hands_over),
    takes_on: view_moves(handover.takes_on),
  }
}

spec fn is_accepted(state: State, id: Text) -> Bool {
  state.proposals.row(id)?.accepted is not none
}

fn handovers_of(state: State, id: Str) -> Map<Text, Handover> {
  claim succeeds == is_accepted(state, id)

  // Everyone on the roster that the proposal was made for has a list.
  claim every plan: Plan {
    if succeeds and state.is_plan_of(id, plan) {
      every person, _ in plan.inputs.roster { result.has(person) }
    }
  }

  // So has each move's old and new owner, and a list has just that person's moves.
  claim if succeeds {
    state.moves.row(id) is some(moves)
      and (every move in moves { result.has(move.account.owner) and result.has(move.to) })
      and every person, handover in result {
        handover.hands_over == moves.filter(move => move.account.owner == person)
          and handover.takes_on == moves.filter(move => move.to == person)
      }
  }

  proposal = error.found(state.proposals.get(id))
  if proposal.accepted is none {
    fail error.conflict("the proposal hasn't been accepted", code: "not_accepted")
  }

  roster = proposal.report.workloads.map(load => load.representative)
  state.moves.read(id, moves => handovers_for(roster, moves))
    else panic("every proposal has its moves")
}

fn list(_: Planner, request: Request, id: Str) -> HandoverList {
  database.read(request, state => {
    HandoverList {
      handovers: handovers_of(state, id).map((person, handover) => view(id, person, handover)),
    }
  })
}

fn show(_: Planner, request: Request, id: Str, representative: Str) -> HandoverView {
  database.read(request, state => {
    view(id, representative, error.found(handovers_of(state, id).get(representative)))
  })
}

fn list_own(caller: Representative, request: Request) -> HandoverList {
  database.read(request, state => HandoverList { handovers: own_handovers(state, caller.id) })
}

// This person's list from each reshuffle that they were part of, newest first.
fn own_handovers(state: State, person: Str) -> List<HandoverView> {
  // They're shown no move of anyone else's, nor of a proposal that hasn't been accepted. There's no
  // refusal that could give one away.
  claim succeeds and every own in result { is_own(state, person, own) }

  var handovers = List<HandoverView>()
  for id in state.proposals.all_with_key(it => it.status, "accepted").reversed().keys() {
    if handovers_of(state, id).get(person) is some(own) { handovers.push(view(id, person, own)) }
  }

  handovers
}

spec fn is_own(state: State, person: Text, own: HandoverView) -> Bool {
  own.representative == person
    and is_accepted(state, own.proposal)
    and state.moves.row(own.proposal) is some(moves)
    and shows_moves(own.hands_over, moves.filter(move => move.account.owner == person))
    and shows_moves(own.takes_on, moves.filter(move => move.to == person))
}
