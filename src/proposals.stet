// The routes that make, revise, show and accept proposals.
import error
import format
import json { Json }
import time
import server/http { Created, Reply, Request, Response }
import server/saved_state { Tx }
import server/verbs { Verbs }
import ./access { Analyst, Director, Planner }
import ./book { Account, Id }
import ./changes { Change }
import ./moves { Move }
import ./planner { Earlier }
import ./plans { Plan }
import ./report { Report, Warnings }
import ./state { Acceptance, Counts, database, Proposal, State, Status }

pub fn add_routes(edit router: http.Router<Text>) {
  router.write("DELETE /proposals/:id", discard)

  // A proposal holds the whole company in memory. test/most_memory.stet makes the largest.
  router.with(http.Options { cpu: 60s, time_limit: 120s, memory: 1 << 30 }, group => {
    group.write("POST /proposals", propose)
    group.write("POST /proposals/:id/revisions", revise)
    group.read("GET /proposals", list)
    group.read("GET /proposals/:id", show)
    group.read("GET /proposals/:id/moves", list_moves)
    group.read("GET /proposals/:id/changes", list_changes)
    group.write("POST /proposals/:id/accept", accept)
  })
}

data Summary {
  id: Text,
  status: Status,
  made_by: Text,
  made_at: Moment,
  moved_accounts: Int,
  revises: Text?,
  changed_accounts: Int?,
  accepted: Acceptance?,
}

data ProposalView is Json { summary: format.Flat<Summary>, report: format.Flat<Report> }

fn summary_of(state: State, id: Str, proposal: Proposal, now: Moment) -> Summary {
  Proposal { made_by, made_at, moved_accounts, change_list, accepted, .. } = proposal
  Summary {
    id,
    status: state.status_of(id, time.date(now)),
    made_by,
    made_at,
    moved_accounts,
    revises: change_list?.revises,
    changed_accounts: change_list?.changes.size,
    accepted,
  }
}

fn view(state: State, id: Str, now: Moment) -> ProposalView {
  proposal = error.found(state.proposals.get(id))
  ProposalView {
    summary: format.Flat(summary_of(state, id, proposal, now)),
    report: format.Flat(proposal.report),
  }
}

// A plan, and the State's counts when its inputs were read.
type Draft { plan: Plan, before: Counts }

fn draft(state: State, today: time.Date, earlier: Earlier? = none) -> Draft {
  inputs = state.inputs(today)
  if inputs.roster.is_empty() {
    fail error.conflict("upload a roster first", code: "no_roster")
  }

  Draft { plan: Plan(inputs, earlier), before: state.counts() }
}

fn save(edit state: State, edit tx: Tx, drafted: Draft) -> Response {
  id = tx.new_id()
  state.add_proposal(id, drafted.plan, drafted.before, state.name_of(tx.user_id), tx.now)
  Created(view(state, id, tx.now)).respond()
}

// The search can take seconds, so it runs before the change, where it holds up no other writer.
// If one of those changes its inputs meanwhile, the proposal is saved as stale.
fn propose(caller: Planner, request: Request) -> Response {
  today = time.date(Clock.now())
  drafted = database.read(request, state => draft(state, today))
  database.write(request, caller.by, (state, tx) => save(edit state, edit tx, drafted))
}

fn check_revisable(state: State, id: Str) {
  error.found(state.proposals.read(id, proposal => {
    if proposal.accepted is not none { fail already_accepted() }
    if state.has_accepted_since(proposal) {
      fail error.conflict("another proposal has been accepted since", code: "superseded")
    }
  }))
}

// Only the change refuses, since the proposal may be accepted or discarded during the search, and
// since a repeat of an idempotency key has to get its first reply even after that.
fn revise(caller: Planner, request: Request, id: Str) -> Response {
  today = time.date(Clock.now())
  drafted: Draft? = database.read(request, state => {
    check_revisable(state, id) catch _ { return none }
    some(draft(state, today, state.as_earlier(id)))
  })

  database.write(request, caller.by, (state, tx) => {
    check_revisable(state, id)
    save(edit state, edit tx, error.found(drafted))
  })
}

fn show(_: Planner, request: Request, id: Str) -> ProposalView {
  now = Clock.now()
  database.read(request, state => view(state, id, now))
}

data ProposalList is Json { proposals: List<Summary> }

fn list(_: Planner, request: Request) -> ProposalList {
  now = Clock.now()
  database.read(request, state => {
    newest_first = state.proposals.all().reversed()
    ProposalList {
      proposals: newest_first.map(row => summary_of(state, row.key(), row.value(), now)),
    }
  })
}

pub data MoveView is Json {
  account: Text,
  name: Text,
  workload: Int,
  deal_closes: time.Date?,
  from: Text,
  to: Text,
}

pub spec fn shows_moves(shown: [MoveView], moves: [Move]) -> Bool {
  shown.size == moves.size and every index, move in moves {
    shown[index].account == move.id
      and shown[index].from == move.account.owner
      and shown[index].to == move.to
      and shown[index].name == move.account.name
      and shown[index].workload == move.account.workload
      and shown[index].deal_closes == move.account.deal_closes
  }
}

pub fn view_moves(moves: [Move]) -> List<MoveView> {
  claim shows_moves(result, moves)

  moves.map(move => {
    Account { name, workload, deal_closes, owner, .. } = move.account
    MoveView { account: move.id, name, workload, deal_closes, from: owner, to: move.to }
  })
}

data MoveList is Json { moves: List<MoveView> }

fn list_moves(_: Planner, request: Request, id: Str) -> MoveList {
  database.read(request, state => MoveList { moves: view_moves(error.found(state.moves.get(id))) })
}

data Wanted is http.Query { representative: Id? = none }
data Changes is Json { changes: List<Change> }

fn list_changes(_: Planner, request: Request, id: Str, wanted: Wanted) -> Changes {
  database.read(request, state => {
    change_list = error.found(state.proposals.read(id, proposal => proposal.change_list))
      else fail error.conflict("the proposal isn't a revision", code: "not_a_revision")
    person = wanted.representative else return Changes { changes: change_list.changes }
    Changes { changes: change_list.changes.filter(one => one.was == person or one.now == person) }
  })
}

fn discard(analyst: Analyst, request: Request, id: Str) -> Response {
  database.write(request, analyst.by, (state, tx) => {
    if not state.proposals.has(id) { fail error.not_found() }
    if state.status_of(id, time.date(tx.now)) is :accepted { fail already_accepted() }
    state.discard_proposal(id)
    http.empty(204)
  })
}

fn already_accepted() -> error.Error {
  error.conflict("the proposal has been accepted", code: "already_accepted")
}

fn accept(director: Director, request: Request, id: Str, acknowledged: Warnings) -> Response {
  database.write(request, director.by, (state, tx) => {
    warnings = error.found(state.proposals.read(id, proposal => proposal.report.warnings()))
    match state.status_of(id, time.date(tx.now)) {
      :open => {}
      :accepted => fail already_accepted()
      :stale => fail error.conflict("the proposal is out of date, so make a new one", code: "stale")
    }

    if acknowledged != warnings {
      fail error.conflict(
        "read the proposal, and state how many pin_conflicts, unmet_targets and leaving it has",
        code: "not_acknowledged",
      )
    }

    state.accept_proposal(id, Acceptance {
      by: state.name_of(tx.user_id),
      at: tx.now,
      acknowledged,
    })

    http.json_of(200, view(state, id, tx.now))
  })
}
