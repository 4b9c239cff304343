// Revising a proposal. Most of these start from `set_up_review`.
import json
import tasks
import server/scenarios { kill, start }
import ./companies { acme_and_labs_to_bo, reviewed_moves, set_up_review }
import ./replies { ShownHandovers, ShownLoad, ShownMove }
import ./team { hire, hire_team, is_conflict, Person, person, pin, row, upload, with_server }

with scenarios

test "a revision keeps the moves that were reviewed, where a new proposal starts afresh" {
  with_server(() => {
    (team, path) = set_up_review()
    expect upload(team.analyst, [row("cog", 5, name: "Cog 2")]).status() == 200
    (earlier, earlier_moves) = (team.director.get(path), team.director.get("{path}/moves"))

    revised = team.revise(path)
    shown = team.director.get(revised)
    expect shown.text_at("status") == "open" and shown.json_at("leaving") == `["cy"]`
    expect shown.int_at("changed_accounts") == 0 and shown.int_at("workloads.0.current") == 60
    expect team.moves_in_short(revised) == reviewed_moves and team.changes_of(revised) == []
    expect team.director.get("{revised}/moves").text_at("moves.1.name") == "Cog 2"
    expect earlier.text_at("status") == "stale" and team.director.get(path).body == earlier.body
    expect team.director.get("{path}/moves").body == earlier_moves.body

    listed = team.director.get("/proposals")
    expect listed.text_at("proposals.0.revises") == earlier.text_at("id")
    expect listed.int_at("proposals.0.changed_accounts") == 0

    afresh = team.propose()
    expect team.moves_of(afresh).map(move => move.account) == ["bolt", "cog", "dyn"]
    expect is_conflict(team.director.get("{afresh}/changes"), "not_a_revision")
    for body in [
      team.director.get(afresh).body,
      team.director.get("/proposals").json_at("proposals.0"),
    ] {
      expect not body.contains("revises") and not body.contains("changed_accounts")
    }
  })
}

test "a revision's changes outlast the earlier proposal, its own acceptance and a restart" {
  with_server(() => {
    (team, path) = set_up_review()
    expect pin(team.manager, "cog", "bo").status() == 204
    revised = team.revise(path)
    expect team.changes_in_short(revised) == ["cog ann bo pin", "dyn bo ann balance"]
    shown = team.manager.get("{revised}/changes")
    expect shown.text_at("changes.1.owner") == "cy"
      and shown.json_at("changes.0")
        == `{"account":"cog","name":"cog","workload":5,"family":"cog","owner":"cy","was":"ann","now":"bo","reason":"pin"}`

    expect team.analyst.delete(path).status() == 204 and team.accept(revised).status() == 200
    ann = json.decode<ShownHandovers>(team.manager.get("{revised}/handovers").body).handovers[0]
    expect ann.representative == "ann" and ann.hands_over == acme_and_labs_to_bo
    expect ann.takes_on == [ShownMove { account: "dyn", from: "cy", to: "ann" }]

    kill()
    start([])
    expect team.manager.get("{revised}/changes").body == shown.body
    expect "/proposals/{team.manager.get(revised).text_at("revises")}" == path
  })
}

test "a deal that has come near closing takes its family back, unless its owner is leaving" {
  with_server(() => {
    (team, path) = set_up_review()
    expect upload(team.analyst, [row("cog", 5, closes_in: 10)]).status() == 200
    expect team.changes_in_short(team.revise(path)) == []

    expect upload(team.analyst, [row("labs", 10, closes_in: 10)]).status() == 200
    revised = team.revise(path)
    expect team.changes_in_short(revised)
      == ["acme bo ann deal", "bolt ann bo balance", "labs bo ann deal"]
    expect team.manager.get("{revised}/changes").text_at("changes.2.family") == "acme"
    expect team.moves_in_short(revised) == "bolt to bo, cog to ann, dyn to bo"
  })
}

test "what an earlier owner can't have goes to someone else, and either can be asked about" {
  with_server(() => {
    (team, path) = set_up_review()
    var people: List<Person> = [person("ann", 35), person("di", 35)]
    reason = each("roster", "region")
    if reason == "region" { people.push(person("bo", 0, ["e"])) }
    team.set_roster(people)

    revised = team.revise(path)
    expect team.changes_in_short(revised)
      == ["acme", "dyn", "labs"].map(id => "{id} bo di {reason}")
    expect team.director.get(revised).json_at("leaving") == `["cy"]`
    expect team.changes_of(revised, "?representative=bo") == team.changes_of(revised)
    expect team.changes_of(revised, "?representative=di") == team.changes_of(revised)
    expect team.changes_of(revised, "?representative=ann") == []
  })
}

test "an account that joins a family goes with it, in a revision and in a revision of that" {
  with_server(() => {
    (team, path) = set_up_review()
    expect upload(team.analyst, [row("mini", 1, "ann", parent: "acme")]).status() == 200
    first = team.revise(path)
    expect team.changes_in_short(first) == ["mini ann bo family"]

    expect team.acquire("dyn", parent: "bolt").status() == 200
    second = team.revise(first)
    expect team.changes_in_short(second) == ["cog ann bo balance", "dyn bo ann family"]
    expect team.changes_of(second)[1].owner == "ann"
    expect team.moves_in_short(second) == "acme to bo, cog to bo, labs to bo, mini to bo"
  })
}

test "a revision leaves out a removed account, and its warnings have to be acknowledged" {
  with_server(() => {
    (team, path) = set_up_review()
    expect team.director.delete("/accounts/dyn").status() == 204
    revised = team.revise(path)
    expect team.changes_in_short(revised) == []
    expect team.moves_in_short(revised) == "acme to bo, cog to ann, labs to bo"
    expect team.proposal(revised).unmet_targets
      == [ShownLoad { representative: "bo", proposed: 30 }]
    expect is_conflict(team.accept(revised), "not_acknowledged")
    expect team.accept(revised, `{"leaving":1,"unmet_targets":1}`).status() == 200
  })
}

test "a revision undoes a withdrawn pin's moves if they only take people off their targets" {
  with_server(() => {
    (team, has_leaver) = (hire_team(), each(false, true))
    var rows = ["x", "y", "z"].map(id => row(id, 200, "bo"))
    rows.push(row("big", 1_000, "ann"))
    if has_leaver { rows.push(row("dyn", 10, "cy")) }
    expect upload(team.analyst, rows).status() == 200
    team.set_roster([person("ann", 1_000), person("bo", 600)])

    path = team.propose_under_pin("big", "bo")
    needed = if has_leaver { "dyn to ann" } else { "" }
    expect team.moves_in_short(path).contains(needed)

    revised = team.revise(path)
    expect team.changes_in_short(revised)
      == ["big bo ann balance", "x ann bo balance", "y ann bo balance", "z ann bo balance"]
    expect team.moves_in_short(revised) == needed
    expect team.director.get(revised).int_at("unmet_targets.size") == 0
  })
}

test "a revision goes stale, and is discarded, like any proposal" {
  with_server(() => {
    (team, path) = set_up_review()
    revised = team.revise(path)
    expect pin(team.manager, "cog", "bo").status() == 204
    expect is_conflict(team.accept(revised), "stale")
    expect team.analyst.delete(revised).status() == 204
      and team.try_revising(revised).status() == 404
  })
}

test "only a planner revises a proposal, and not once it or another has been accepted" {
  with_server(() => {
    (team, path) = set_up_review()
    (bo, revised) = (hire(team.admin, "bo", "representative"), team.revise(path))
    expect bo.post("{path}/revisions", "").status() == 403
    expect bo.get("{revised}/changes").status() == 403
    expect team.try_revising("/proposals/nothing").status() == 404
    expect team.manager.get("/proposals/nothing/changes").status() == 404

    expect team.accept(revised).status() == 200
    expect is_conflict(team.try_revising(revised), "already_accepted")
    expect is_conflict(team.try_revising(path), "superseded")
    expect team.proposal_count() == 2

    // This acceptance changes nothing, and still supersedes just what was made before it.
    (before, empty) = (team.revise(team.propose()), team.propose())
    expect team.accept(empty, `{}`).int_at("moved_accounts") == 0
    after = team.propose()
    expect is_conflict(team.try_revising(before), "superseded")
    expect team.try_revising(after).status() == 201
    expect is_conflict(team.try_revising(revised), "already_accepted")
  })
}

test "a revision that races with an acceptance is refused, or else is stale and superseded" {
  with_server(() => {
    (team, path) = set_up_review()
    rival = team.propose()
    replies = simulate(only: [], () => tasks.map_index(2, i => {
      if i == 0 { team.try_revising(path) } else { team.accept(rival) }
    }))

    expect replies[1].status() == 200
    if replies[0].status() == 201 {
      expect replies[0].text_at("status") == "open"  // It was saved first.
      revised = "/proposals/{replies[0].text_at("id")}"
      expect is_conflict(team.accept(revised), "stale")
      expect is_conflict(team.try_revising(revised), "superseded")
    } else {
      expect is_conflict(replies[0], "superseded") and team.proposal_count() == 2
    }
  })
}

test "whatever fails, a revision is saved once, and its repeat outlasts the earlier proposal" {
  with_server(() => {
    (team, path) = set_up_review()
    manager = team.manager.with_header("idempotency-key", "k")
    _ = simulate(() => manager.post("{path}/revisions", ""))
    first = manager.post("{path}/revisions", "")
    expect first.status() == 201 and team.proposal_count() == 2
    expect team.moves_in_short("/proposals/{first.text_at("id")}") == reviewed_moves

    expect team.analyst.delete(path).status() == 204
    expect manager.post("{path}/revisions", "").body == first.body
  })
}
