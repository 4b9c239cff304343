// Making, listing and discarding proposals.
import server/scenarios
import ./companies { first_upload, new_roster, set_up }
import ./replies { ShownMove }
import ./team {
  hire, hire_team, is_conflict, log_in, person, pin, put_roster, row, Team, upload, with_server,
}

with scenarios

test "a proposal meets the targets with the fewest moves, and changes no owner" {
  with_server(() => {
    team = set_up()
    path = team.propose()
    proposal = team.director.get(path)
    expect proposal.text_at("status") == "open" and proposal.text_at("made_by") == "alma"
    expect proposal.int_at("unmet_targets.size") == 0 and proposal.json_at("leaving") == `["cy"]`

    moves = team.director.get("{path}/moves")
    expect proposal.int_at("moved_accounts") == 2 and moves.int_at("moves.size") == 2
    expect moves.json_at("moves.0")
      == `{"account":"cog","name":"Cog","workload":15,"deal_closes":"2027-04-02","from":"ann","to":"di"}`
    expect moves.text_at("moves.1.account") == "echo" and moves.text_at("moves.1.to") == "di"
    expect team.owner_of("cog") == "ann" and team.owner_of("echo") == "cy"
  })
}

test "a manager pins accounts and runs it again" {
  with_server(() => {
    team = set_up()
    first = team.propose()
    expect pin(team.manager, "cog", "ann").status() == 204
    expect pin(team.manager, "bolt", "bo").status() == 204

    second = team.manager.post("/proposals", "")
    expect second.status() == 201 and second.int_at("pin_conflicts.size") == 1
    expect second.text_at("pin_conflicts.0.cause") == "deal_closing"
    expect not team.manager.get("/proposals/{second.text_at("id")}/moves").contains("cog")

    listed = team.director.get("/proposals")
    expect listed.text_at("proposals.0.status") == "open"
      and listed.text_at("proposals.1.status") == "stale"
    expect team.analyst.delete(first).status() == 204 and team.analyst.get(first).status() == 404
  })
}

test "a proposal goes stale when the accounts or the roster change, but not if they're just sent again" {
  with_server(() => {
    team = set_up()
    path = team.propose()
    expect upload(team.analyst, first_upload).status() == 200
    team.set_roster(new_roster())
    expect team.analyst.get(path).text_at("status") == "open"

    team.set_roster(new_roster(ann_target: 46))
    expect team.analyst.get(path).text_at("status") == "stale"

    again = team.propose()
    expect upload(team.analyst, [row("cog", 16, region: "west", name: "Cog")]).status() == 200
    expect team.analyst.get(again).text_at("status") == "stale"
  })
}

test "a proposal needs a roster, though not any accounts" {
  with_server(() => {
    analyst = hire(log_in("admin"), "alma", "analyst")
    expect analyst.post("/proposals", "").text_at("error") == "no_roster"
    expect put_roster(analyst, new_roster()).status() == 204
    expect analyst.post("/proposals", "").int_at("unmet_targets.size") == 3
  })
}

test "of two pins on an account that a deal holds, each is reported with its own cause" {
  with_server(() => {
    team = hire_team()
    expect upload(team.analyst, [row("a", 10, "ann", closes_in: 10)]).status() == 200
    team.set_roster([person("ann", 10), person("bo", 10)])
    expect pin(team.manager, "a", "ann").status() == 204
    expect pin(hire(team.admin, "mia", "manager"), "a", "bo").status() == 204

    path = team.propose()
    expect team.moves_of(path) == []
    conflicts = team.proposal(path).pin_conflicts
    expect conflicts.map(one => "{one.pin.representative} {one.cause} {one.owner}").sorted()
      == ["ann pins_disagree ann", "bo deal_closing ann"]
  })
}

test "ids and regions that differ in case are different" {
  with_server(() => {
    team = hire_team()
    expect upload(team.analyst, [row("a", 10, "Ann", region: "W")]).status() == 200
    team.set_roster([person("ann", 10)])

    path = team.propose()
    expect team.moves_of(path) == [ShownMove { account: "a", from: "Ann", to: "ann" }]
    shown = team.proposal(path)
    expect shown.leaving == ["Ann"] and shown.outside_region == ["a"] and shown.unmet_targets == []
    expect team.analyst.get("/accounts/A").status() == 404
  })
}

test "people whose targets are 0 share the work that nobody else may take" {
  with_server(() => {
    team = hire_team()
    rows = ["e1", "e2", "e3", "e4"].map(id => row(id, 10, "cy", region: "e"))
    expect upload(team.analyst, rows + [row("a", 10, "ann")]).status() == 200
    team.set_roster([person("ann", 10), person("di", 0, ["e"]), person("ed", 0, ["e"])])

    path = team.propose()
    expect team.moves_of(path).map(move => move.to).sorted() == ["di", "di", "ed", "ed"]
    expect team.proposal(path).unmet_targets.map(load => load.representative) == ["di", "ed"]
  })
}

test "someone whose target is 0 hands over their work, even if that puts another off target" {
  with_server(() => {
    team = hire_team()
    expect upload(team.analyst, [row("a", 10, "ann"), row("b", 5, "di")]).status() == 200
    team.set_roster([person("ann", 10), person("di", 0)])

    path = team.propose()
    expect team.moves_in_short(path) == "b to ann"
    expect team.proposal(path).unmet_targets.map(load => load.representative) == ["ann"]
  })
}

fn Team.expect_no_room(self, earlier: Str) {
  for reply in [@analyst.post("/proposals", ""), @try_revising(earlier)] {
    expect is_conflict(reply, "conflict")
    expect reply.text_at("message") == "There are 100 unaccepted proposals. Delete one first."
  }
}

test "with 100 unaccepted proposals, accepting or discarding one makes room for just one more" {
  with_server(() => {
    team = set_up()
    paths = List.filled_by(100, _ => team.propose())
    team.expect_no_room(paths[0])

    expect team.accept(paths[0]).status() == 200 and team.status_of(paths[1]) == "stale"
    newest = team.propose()
    team.expect_no_room(newest)

    expect team.analyst.delete(paths[1]).status() == 204
    team.expect_no_room(team.revise(newest))
  })
}
