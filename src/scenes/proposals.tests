// Making, listing and discarding proposals.
import server/scenarios
import ./companies { first_upload, new_roster, set_up }
import ./team { hire, log_in, pin, put_roster, row, upload, with_server }

with scenarios

test "a proposal meets the targets with the fewest moves, and changes no owner" {
  with_server(() => {
    team = set_up()
    path = team.propose()
    proposal = team.director.get(path)
    expect proposal.text_at("status") == "open" and proposal.text_at("made_by") == "alma"
    expect proposal.int_at("unmet_targets.size") == 0 and proposal.json_at("leaving") == `["cy"]`

    moves = team.director.get("{path}/moves")
    expect proposal.int_at("moved_accounts") == 2 and moves.int_at("moves.size") == 2
    expect moves.json_at("moves.0")
      == `{"account":"cog","name":"Cog","workload":15,"deal_closes":"2027-04-02","from":"ann","to":"di"}`
    expect moves.text_at("moves.1.account") == "echo" and moves.text_at("moves.1.to") == "di"
    expect team.owner_of("cog") == "ann" and team.owner_of("echo") == "cy"
  })
}

test "a manager pins accounts and runs it again" {
  with_server(() => {
    team = set_up()
    first = team.propose()
    expect pin(team.manager, "cog", "ann").status() == 204
    expect pin(team.manager, "bolt", "bo").status() == 204

    second = team.manager.post("/proposals", "")
    expect second.status() == 201 and second.int_at("pin_conflicts.size") == 1
    expect second.text_at("pin_conflicts.0.cause") == "deal_closing"
    expect not team.manager.get("/proposals/{second.text_at("id")}/moves").contains("cog")

    listed = team.director.get("/proposals")
    expect listed.text_at("proposals.0.status") == "open"
      and listed.text_at("proposals.1.status") == "stale"
    expect team.analyst.delete(first).status() == 204 and team.analyst.get(first).status() == 404
  })
}

test "a proposal goes stale when the accounts or the roster change, but not if they're just sent again" {
  with_server(() => {
    team = set_up()
    path = team.propose()
    expect upload(team.analyst, first_upload).status() == 200
    team.set_roster(new_roster())
    expect team.analyst.get(path).text_at("status") == "open"

    team.set_roster(new_roster(ann_target: 46))
    expect team.analyst.get(path).text_at("status") == "stale"

    again = team.propose()
    expect upload(team.analyst, [row("cog", 16, region: "west", name: "Cog")]).status() == 200
    expect team.analyst.get(again).text_at("status") == "stale"
  })
}

test "a proposal needs a roster, though not any accounts" {
  with_server(() => {
    analyst = hire(log_in("admin"), "alma", "analyst")
    expect analyst.post("/proposals", "").text_at("error") == "no_roster"
    expect put_roster(analyst, new_roster()).status() == 204
    expect analyst.post("/proposals", "").int_at("unmet_targets.size") == 3
  })
}
