// Starts the built server on data that older versions saved. Each file in older/ is such a
// version's data/state.1, without its padding.
import exec
import io
import json { Json }
import web
import ./harness { log_in, put, start, stop }

// These are from before leavers had to be acknowledged. Ann owned Acme, Labs and Bolt, the roster
// had "anne" and "bo", and a proposal was made. In one of them it was accepted with {}.
const with_open_proposal: [u8] = embed "older/open.journal"
const with_accepted_proposal: [u8] = embed "older/accepted.journal"

// This is from before revisions, and has what `set_up_review` in src/main.tests leaves.
const with_reviewed_proposal: [u8] = embed "older/reviewed.journal"

// In this one, an acceptance that moved nothing left an earlier revision open. That would swap
// Ann's account "a" for Bo's "b".
const with_superseded_proposal: [u8] = embed "older/superseded.journal"

// In this one, a proposal moved Acme from Ann to Bo, Acme was transferred to Di, and a second
// proposal moved it from Di to Bo.
const with_transfer: [u8] = embed "older/transferred.journal"

data Warnings { pin_conflicts: Int, unmet_targets: Int, leaving: Int }
data Acceptance { acknowledged: Warnings }
data Proposal is Json { id: Text, status: Text, accepted: Acceptance? = none }
data Proposals is Json { proposals: List<Proposal> }
data Move { account: Text, to: Text }
data Moves is Json { moves: List<Move> }
data Account is Json { owner: Text }

// These moves and lists are as that version showed them.
const acme = `{"account":"acme","name":"acme","workload":20,"from":"ann","to":"anne"}`
const labs = `{"account":"labs","name":"labs","workload":10,"from":"ann","to":"anne"}`

const bolt =
  `{"account":"bolt","name":"bolt","workload":30,"deal_closes":"2027-01-17","from":"ann","to":"bo"}`

fn handovers(id: Str) -> Text {
  lists = [("anne", "", "{acme},{labs}"), ("bo", "", "{bolt}"), ("ann", "{acme},{bolt},{labs}", "")]
  shown = lists.map(((who, gives, takes)) => {
    "\{\"proposal\":\"{id}\",\"representative\":\"{who}\",\"hands_over\":[{gives}],\"takes_on\":[{takes}]}"
  })

  "\{\"handovers\":[{shown.join(",")}]}"
}

fn start_on(journal: [u8]) -> exec.Child {
  io.make_folders("data")
  for name in io.list_names("data") { io.remove("data/{name}") }
  io.save("data/state.1", journal)
  start()
}

fn only_proposal(director: web.Client) -> Proposal {
  [proposal] =
    director.get_json<Proposals>("/proposals").proposals else panic("there isn't just one proposal")
  proposal
}

// Newest first.
fn statuses(director: web.Client) -> Text {
  director.get_json<Proposals>("/proposals").proposals.map(one => one.status).join(" ")
}

fn check_refused(director: web.Client, path: Url, code: Str) {
  :response(refused) = director.send(path, web.Request { method: "POST", body: :json(`{}`) })
    else panic("there was no reply")
  if refused.status != 409 or not refused.body.contains("\"error\":\"{code}\"") {
    panic("it wasn't refused for that reason")
  }
}

fn check_accepted(director: web.Client, leaving: Int) {
  Proposal { id, accepted, .. } = only_proposal(director)
  if accepted?.acknowledged != Warnings { pin_conflicts: 0, unmet_targets: 0, leaving } {
    panic("the proposal doesn't show what was acknowledged")
  }

  if director.get("/proposals/{id}/moves").body != "\{\"moves\":[{acme},{bolt},{labs}]}".bytes {
    panic("the moves have changed")
  }

  if director.get("/proposals/{id}/handovers").body != handovers(id).bytes {
    panic("the handover lists have changed")
  }
}

fn an_open_proposal_needs_the_count() {
  server = start_on(with_open_proposal)
  director = log_in("director")
  path: Url = "/proposals/{only_proposal(director).id}/accept"
  check_refused(director, path, "not_acknowledged")
  if only_proposal(director).status != "open" { panic("it isn't open") }
  _ = director.post(path, :json(`{"leaving":1}`))
  check_accepted(director, leaving: 1)
  stop(server)
}

fn an_accepted_proposal_shows_no_count() {
  server = start_on(with_accepted_proposal)
  check_accepted(log_in("director"), leaving: 0)
  stop(server)
}

fn an_older_proposal_is_revised_until_another_is_accepted() {
  server = start_on(with_reviewed_proposal)
  director = log_in("director")
  earlier: Url = "/proposals/{only_proposal(director).id}"
  revised: Url = "/proposals/{director.post_json<Proposal>("{earlier}/revisions", `{}`).id}"
  if director.get("{revised}/changes").body != `{"changes":[]}`.bytes { panic("it has changes") }

  moves = director.get_json<Moves>("{revised}/moves").moves
  if moves.map(move => "{move.account} {move.to}").join(", ")
      != "acme bo, cog ann, dyn bo, labs bo" {
    panic("it doesn't have the same moves")
  }

  _ = director.post("{revised}/accept", :json(`{"leaving":1}`))
  check_refused(director, "{earlier}/revisions", "superseded")
  stop(server)
}

fn a_transfer_overrides_an_older_proposal() {
  server = start_on(with_reviewed_proposal)
  director = log_in("director")
  earlier: Url = "/proposals/{only_proposal(director).id}"
  put(director, "/accounts/dyn/owner", `{"owner":"ann"}`)

  revised: Url = "/proposals/{director.post_json<Proposal>("{earlier}/revisions", `{}`).id}"
  if not director.get("{revised}/changes").body.contains(`"was":"ann","now":"bo"`) {
    panic("Bo has too little work, but nothing is listed as going to him")
  }

  stop(server)
}

fn a_superseded_proposal_is_stale() {
  server = start_on(with_superseded_proposal)
  director = log_in("director")
  proposals = director.get_json<Proposals>("/proposals").proposals
  if statuses(director) != "accepted stale stale" {
    panic("the proposals from before the acceptance aren't stale")
  }

  check_refused(director, "/proposals/{proposals[1].id}/accept", "stale")
  check_refused(director, "/proposals/{proposals[1].id}/revisions", "superseded")
  if director.get_json<Account>("/accounts/a").owner != "ann" { panic("the account has moved") }
  if director.post_json<Proposal>("/proposals", `{}`).status != "open" {
    panic("a new proposal isn't open")
  }

  stop(server)
}

fn a_saved_transfer_counts_for_just_the_earlier_proposal() {
  server = start_on(with_transfer)
  director = log_in("director")
  if statuses(director) != "open stale" { panic("the transfer doesn't come between them") }

  changes = director.get_json<Proposals>("/proposals").proposals.map(earlier => {
    revised = director.post_json<Proposal>("/proposals/{earlier.id}/revisions", `{}`)
    director.get("/proposals/{revised.id}/changes").body
  })

  if changes[0] != `{"changes":[]}`.bytes or not changes[1].contains(`"was":"di","now":"bo"`) {
    panic("undoing the transfer isn't listed by just the earlier proposal's revision")
  }

  put(director, "/accounts/cog/owner", `{"owner":"ann"}`)
  if statuses(director) != "stale stale stale stale" { panic("a proposal outlasted a transfer") }
  stop(server)
}

fn main() {
  an_open_proposal_needs_the_count()
  an_accepted_proposal_shows_no_count()
  an_older_proposal_is_revised_until_another_is_accepted()
  a_transfer_overrides_an_older_proposal()
  a_superseded_proposal_is_stale()
  a_saved_transfer_counts_for_just_the_earlier_proposal()
}
