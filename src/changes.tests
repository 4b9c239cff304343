import ./samples {
  account, allowed_owners, company, Drawn, DrawnMoves, family_of, is_held_by_deal, person, top_of,
}

fn revised(inputs: Inputs, earlier: Earlier) -> List<Change> {
  changes_from(earlier, inputs, planner.propose(inputs, earlier)).changes
}

test "in a region that nobody covers, the rules on regions only allow an owner who stays" {
  (owner, reason) = each(("ann", Reason.region), ("cy", Reason.balance))
  people = [("ann", person(10)), ("bo", person(0))]
  inputs = company([("a", account(owner, region: "north"))], people)
  earlier = Earlier { proposal: "p", moved_to: Map.of_pairs([("a", "bo"), ("removed", "bo")]) }
  expect revised(inputs, earlier) == [
    Change {
      account: "a",
      name: "Acme",
      workload: 10,
      family: "a",
      owner,
      was: "bo",
      now: "ann",
      reason,
    },
  ]
}

fn plain_reason(inputs: Inputs, earlier_owners: Owners, id: Str, now: Str) -> Reason {
  (family, was) = (family_of(inputs.book, id), earlier_owners[id])
  if is_held_by_deal(inputs, id) { return :deal }
  if inputs.pins.any(pin => family.has(pin.account) and pin.representative == now) { return :pin }
  if family.any(member => earlier_owners[member] != was) { return :family }
  if not inputs.roster.has(was) { return :roster }
  if allowed_owners(inputs, id).has(was) { :balance } else { :region }
}

test "any revision lists just its changes, each with the first reason that applies" (
  drawn: Drawn,
  moves: DrawnMoves,
) {
  (inputs, earlier) = (drawn.inputs(), samples.earlier(moves))
  var earlier_owners: Owners = Map.of_pairs(inputs.book.map((id, one) => (id, one.owner)))
  for id, to in earlier.moved_to { earlier_owners[id] = to }

  owners = planner.propose(inputs, earlier)
  changed = inputs.book.keys().filter(id => owners[id] != earlier_owners[id])
  expect revised(inputs, earlier) == changed.map(id => Change {
    account: id,
    name: inputs.book[id].name,
    workload: inputs.book[id].workload,
    family: top_of(inputs.book, id),
    owner: inputs.book[id].owner,
    was: earlier_owners[id],
    now: owners[id],
    reason: plain_reason(inputs, earlier_owners, id, owners[id]),
  })
}
