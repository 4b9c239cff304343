import ./samples { account, company, Drawn, person, pin, top_of }

fn planned(inputs: Inputs) -> Report { report_on(inputs, planner.propose(inputs)) }

fn causes(inputs: Inputs) -> List<Cause> { planned(inputs).pin_conflicts.map(one => one.cause) }

test "pins that disagree within a family are all reported, and pins that agree aren't" {
  accounts = [("top", account("ann")), ("sub", account("ann", "top"))]
  people = [("ann", person(20)), ("bo", person(0))]
  expect causes(company(accounts, people, [pin("top", "bo"), pin("sub", "bo")])) == []
  expect planned(company(accounts, people, [pin("top", "ann"), pin("sub", "bo")])).pin_conflicts
    == [
      PinConflict { pin: pin("top", "ann"), cause: :pins_disagree, family: "top", owner: "ann" },
      PinConflict { pin: pin("sub", "bo"), cause: :pins_disagree, family: "top", owner: "ann" },
    ]
}

test "a pin that can't be followed is reported with the cause" {
  accounts = [("deal", account("ann", closes_in: 3)), ("free", account("ann"))]
  people = [("ann", person(20)), ("bo", person(0)), ("cy", person(0, ["east"]))]
  expect causes(company(accounts, people, [pin("deal", "bo")])) == [:deal_closing]
  expect causes(company(accounts, people, [pin("deal", "ann")])) == []
  expect causes(company(accounts, people, [pin("free", "cy")])) == [:outside_region]
  expect causes(company(accounts, people, [pin("free", "di")])) == [:not_on_roster]
}

test "targets that are missed either way are reported, with leavers and regions" {
  accounts = [("deal", account("ann", closes_in: 3)), ("left", account("di"))]
  people = [("ann", person(5, ["east"])), ("bo", person(10)), ("cy", person(7, []))]
  report = planned(company(accounts, people))
  expect report.unmet_targets.map(load => load.representative) == ["ann", "cy"]
  expect report.workloads.map(load => (load.current, load.proposed)) == [(10, 10), (0, 10), (0, 0)]
  expect report.leaving == ["di"] and report.outside_region == ["deal"]
}

test "a pin is reported just if it's not followed or has a rival" (drawn: Drawn) {
  inputs = drawn.inputs()
  owners = planner.propose(inputs)
  rivals = inputs.pins.map(one => (top_of(inputs.book, one.account), one.representative))
  expected = inputs.pins.filter(one => {
    top = top_of(inputs.book, one.account)
    has_rival = rivals.any(((family, who)) => family == top and who != one.representative)
    has_rival or owners[one.account] != one.representative
  })

  conflicts = report_on(inputs, owners).pin_conflicts
  expect conflicts.map(conflict => conflict.pin) == expected
  for conflict in conflicts.filter(one => one.cause is :pins_disagree) {
    expect rivals.any(
      ((family, who)) => family == conflict.family and who != conflict.pin.representative
    )
  }
}
