// Replacing the roster, and setting and withdrawing pins.
import server/scenarios
import ./companies { new_roster, set_up }
import ./team { hire, Person, person, pin, put_roster, with_server }

with scenarios

test "an analyst replaces the whole roster, which can't be empty or have someone twice" {
  with_server(() => {
    team = set_up()
    eve = Person { ..person("eve", 90, ["west"], tolerance_percent: 5), name: "Eve" }
    expect put_roster(team.manager, new_roster()).status() == 403
    expect put_roster(team.analyst, []).text_at("error") == "roster_size"
    expect put_roster(team.analyst, [eve, eve]).text_at("error") == "listed_twice"
    expect team.manager.get("/roster").int_at("representatives.2.tolerance_percent") == 10

    team.set_roster([eve])
    expect team.manager.get("/roster").body
      == `{"representatives":[{"id":"eve","name":"Eve","regions":["west"],"target":90,"tolerance_percent":5}]}`
  })
}

test "each manager has their own pin on an account, and the director can clear them all" {
  with_server(() => {
    team = set_up()
    mia = hire(team.admin, "mia", "manager")
    expect pin(team.manager, "cog", "ann").status() == 204
    expect pin(team.manager, "cog", "bo").status() == 204
    expect pin(mia, "cog", "di").status() == 204
    expect team.analyst.get("/pins").int_at("pins.size") == 2

    expect mia.delete("/accounts/cog/pin").status() == 204
    expect mia.delete("/accounts/cog/pin").status() == 404
    expect mia.delete("/accounts/cog/pins").status() == 403
    expect mia.get("/pins").body
      == `{"pins":[{"account":"cog","representative":"bo","manager":"max"}]}`

    expect team.director.delete("/accounts/cog/pins").status() == 204
    expect mia.get("/pins").int_at("pins.size") == 0
  })
}

test "a pin needs a manager, an account and someone on the roster, and goes with its account" {
  with_server(() => {
    team = set_up()
    expect pin(team.analyst, "cog", "bo").status() == 403
    expect pin(team.manager, "nothing", "bo").status() == 404
    expect pin(team.manager, "cog", "cy").text_at("error") == "not_on_roster"
    expect pin(team.manager, "cog", "bo").status() == 204
    expect team.director.delete("/accounts/cog").status() == 204
    expect team.manager.get("/pins").int_at("pins.size") == 0
  })
}
