// Whole reshuffles of generated companies. The proofs stop at the routes, so these judge a
// reshuffle by its replies alone.
import json
import server/scenarios { kill, start }
import ../book { Book }
import ../pins { Pin }
import ../planner { Inputs }
import ../samples { Drawn, DrawnPerson, in_days, top_of }
import ./companies { SmallCompany }
import ./replies { ShownHandovers, ShownLoad, ShownProposal }
import ./team { hire_team, Team, with_server }

with scenarios

fn expect_true_report(shown: ShownProposal, company: Inputs, pins: [Pin], after: Book) {
  owners = company.book.values().map(account => "{account.owner}")
  expect shown.leaving == Set.of(owners).difference(Set.of(company.roster.keys())).keys().sorted()

  expect shown.workloads.size == company.roster.size
  for id, one in company.roster {
    proposed = after.values().sum(account => if account.owner == id { account.workload } else { 0 })
    load = ShownLoad { representative: id, proposed }
    expect shown.workloads.has(load)
    expect shown.unmet_targets.has(load) == ((proposed - one.target).abs() * 10 > one.target)
  }

  conflicts = pins.filter(one => {
    after[one.account].owner != one.representative or pins.any(other => {
      other.representative != one.representative
        and top_of(after, other.account) == top_of(after, one.account)
    })
  })

  expect shown.pin_conflicts.map(conflict => conflict.pin)
    == conflicts.sorted_by(one => one.account[..])
}

// Accepts the proposal, expecting it to keep the rules and to do what it shows.
fn Team.carry_out(self, path: Str, company: Inputs, pins: [Pin]) {
  shown = @proposal(path)
  moves = @moves_of(path)
  expect shown.moved_accounts == moves.size

  var after = copy company.book
  for move in moves {
    expect after[move.account].owner == move.from and move.from != move.to
    after[move.account].owner = move.to
  }

  for id, account in after {
    was = company.book[id]
    expect company.roster.has(account.owner) and account.owner == after[top_of(after, id)].owner
    if was.deal_closes is some(date) and date <= in_days(30) and company.roster.has(was.owner) {
      expect account.owner == was.owner
    }
  }

  expect_true_report(shown, company, pins, after)
  expect @accept_as_shown(path).status() == 200

  kill()
  start([])
  expect @stored() == after
  lists = json.decode<ShownHandovers>(@manager.get("{path}/handovers").body).handovers
  people = Set.of(company.roster.keys() + moves.map(move => move.from))
  expect lists.map(list => list.representative).sorted() == people.keys().sorted()
  for list in lists {
    expect list.hands_over == moves.filter(move => move.from == list.representative)
    expect list.takes_on == moves.filter(move => move.to == list.representative)
  }
}

test "any company's reshuffle is accepted, and does what its proposal showed" (
  drawn: SmallCompany,
) {
  set_time_limit(5m)
  with_server(() => {
    (team, company) = (hire_team(), drawn.inputs())
    pins = team.enter(company)
    made = team.analyst.post("/proposals", "")
    path = "/proposals/{made.text_at("id")}"
    expect team.director.get(path).body == made.body
    team.carry_out(path, company, pins)
  })
}

test "any revision is a proposal like any other, and lists just its changes" (
  drawn: SmallCompany,
  first: DrawnPerson,
  others: List<DrawnPerson>,
) {
  set_time_limit(5m)
  with_server(() => {
    // The earlier proposal has another roster, so it follows other pins and keeps other deals.
    (team, company) = (hire_team(), drawn.inputs())
    _ = team.enter(Drawn { ..drawn, first, others }.inputs())
    path = team.propose()
    for id, _ in company.book {
      expect team.director.delete("/accounts/{id}/pins").status() == 204
    }

    pins = team.enter(company)
    revised = team.revise(path)
    earlier = Map.of(team.moves_of(path), move => (move.account, move.to))
    team.carry_out(revised, company, pins)

    expected = team.stored().filter_map((id, account) => {
      owner = company.book[id].owner
      was = earlier.get(id) else owner
      if was == account.owner { none } else { "{id} {owner} {was} {account.owner}" }
    })

    expect team.changes_of(revised).map(one => "{one.account} {one.owner} {one.was} {one.now}")
      == expected
    expect team.director.get(revised).int_at("changed_accounts") == expected.size
  })
}
