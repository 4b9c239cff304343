// These tests break each rule in `State.rules` on purpose. The routes never do, so nothing else
// would notice if a rule were weakened or removed.
import ./report { Load, PinConflict }
import ./samples { Drawn }

fn account(owner: book.Id, parent: book.Id? = none) -> Account {
  Account { name: "Acme", region: "west", workload: 1, owner, parent }
}

// Each user's id is the name of their role. Ann owns "top" and its subsidiary, "sub".
fn company() -> State {
  var state = State {}
  for role in Role.all {
    state.users.insert(role.name, User { name: role.name, role })
  }

  state.accounts.insert("top", account("ann"))
  state.accounts.insert("sub", account("ann", "top"))
  state
}

fn give(edit state: State, ids: [Str], owner: book.Id) {
  for id in ids {
    _ = state.accounts.update(id, stored => { stored.owner = owner })
  }
}

// Ann's family becomes part of Bo's account, "buyer".
fn sell_to_bo(edit state: State) {
  give(edit state, ["top", "sub"], "bo")
  _ = state.accounts.update("top", top => { top.parent = "buyer" })
}

fn company_with_buyer() -> State {
  var state = company()
  state.accounts.insert("buyer", account("bo"))
  state
}

// Returns the rule that `user_id` would break by this edit, or "" if it's allowed.
fn broken_by(
  user_id: Str,
  before: State,
  make_edit: fn(edit State),
  now: Moment = Moment.epoch(),
) -> Text {
  role = if user_id == "admin" { admin_role } else { 0 }
  var after = copy before, tx = saved_state.fake_tx(user_id, now, role)
  make_edit(edit after)
  saved_state.run_rules(before, after, edit tx)
  if tx.broken_rule is some(rule) { "{rule.text()}" } else { "" }
}

test "only the administrator changes users" {
  expect broken_by("admin", company(), state => state.users.remove("analyst")) == ""
  expect broken_by("director", company(), state => state.users.remove("analyst"))
    == "only the administrator changes users"
}

test "a corporate family is never divided" {
  rule = "a corporate family is never divided"
  expect broken_by("director", company_with_buyer(), state => sell_to_bo(edit state)) == ""
  expect broken_by("director", company(), state => give(edit state, ["top"], "bo")) == rule
  expect broken_by("director", company(), state => give(edit state, ["sub"], "bo")) == rule
  expect broken_by("director", company(), state => state.accounts.remove("top")) == rule
  expect broken_by("analyst", company(), state => state.accounts.put("new", account("bo", "sub")))
    == rule
}

test "no account is its own subsidiary" {
  rule = "no account is its own subsidiary"
  parent: book.Id = each("top", "sub")
  expect broken_by("analyst", company(), state => state.accounts.put("top", account("ann", parent)))
    == rule

  // The family is turned upside down, which is only a loop partway through the change.
  expect broken_by("analyst", company(), state => {
    state.accounts.put("top", account("ann", "sub"))
    state.accounts.put("sub", account("ann"))
  }) == ""
}

// Gives four accounts the parents that are the digits of `code` in base 5, where 4 is none.
fn link(edit state: State, code: Int) {
  for n in 0..4 {
    digit = code / 5.pow(n) % 5
    state.accounts.put("a{n}", account("ann", if digit == 4 { none } else { "a{digit}" }))
  }
}

fn has_top(state: State, id: Str) -> Bool {
  var at: Text = id
  for _ in 0..state.accounts.size() { at = state.accounts.get(at)?.parent else return true }
  false
}

test "of all the ways to link four accounts, just those with a loop are refused" {
  var before = company()

  // They start out new, with no parents, or in a chain that runs one way or the other.
  if each<Int?>(none, 624, 586, 279) is some(start) { link(edit before, start) }
  for code in 0..625 {
    var after = copy before
    link(edit after, code)
    has_loop = after.book().any((id, _) => not has_top(after, id))
    expect broken_by("analyst", before, state => link(edit state, code))
      == if has_loop { "no account is its own subsidiary" } else { "" }
    if has_loop {
      expect book.top_parents(after.book()) fails book.Refusal { reason: :parent_loop, .. }
    } else {
      expect book.top_parents(after.book()) succeeds
    }
  }
}

// This would run out of time if each account's climb went all the way to the top.
test "the longest chain of subsidiaries is allowed, and the longest loop isn't" {
  (last, rule) = each<(book.Id?, Str)>((none, ""), ("a0", "no account is its own subsidiary"))
  expect broken_by("analyst", company(), state => {
    for n in 0..49_997 { state.accounts.put("a{n}", account("ann", "a{n + 1}")) }
    state.accounts.put("a49997", account("ann", last))
  }) == rule
}

test "only the director changes owners" {
  (user, rule) = (each("analyst", "manager", "admin", ""), "only the director changes owners")
  expect broken_by(user, company(), state => give(edit state, ["top", "sub"], "bo")) == rule
  expect broken_by(user, company_with_buyer(), state => sell_to_bo(edit state)) == rule
  expect broken_by(user, company(), state => state.accounts.remove("sub")) == rule
}

const three_ways = "an owner only changes by an acceptance, an acquisition or a transfer"

// There's no roster here, so none of these is a transfer.
test "an owner only changes by an acceptance, an acquisition or a transfer" {
  rule = three_ways
  var before = company_with_buyer()
  before.accounts.insert("other", account("ann"))
  expect broken_by("director", before, state => sell_to_bo(edit state)) == ""
  expect broken_by("director", before, state => give(edit state, ["top", "sub"], "bo")) == rule
  expect broken_by("director", before, state => state.accounts.put("sub", account("bo"))) == rule

  // Neither an acquisition nor a proposal that's only made lets another account move with it.
  expect broken_by("director", before, state => {
    if each(false, true) { sell_to_bo(edit state) } else { add_proposal(edit state, "p") }
    give(edit state, ["other"], "bo")
  }) == rule

  // The buyer has to be there already.
  expect broken_by("director", company(), state => {
    state.accounts.insert("buyer", account("bo"))
    sell_to_bo(edit state)
  }) == rule
}

fn enroll(edit state: State, id: Str, target: Int = 3) {
  state.representatives.put(id, Representative {
    name: "Someone",
    regions: [],
    target,
    tolerance_percent: 50,
  })
}

test "a transfer is the director's, of a whole family, and to someone on the roster" {
  var before = company()
  enroll(edit before, "bo")
  expect broken_by("director", before, state => give(edit state, ["top", "sub"], "bo")) == ""
  expect broken_by("director", before, state => give(edit state, ["top", "sub"], "cy"))
    == three_ways
  expect broken_by("director", before, state => give(edit state, [each("top", "sub")], "bo"))
    == "a corporate family is never divided"
  for user in ["analyst", "manager", "representative", "admin", ""] {
    expect broken_by(user, before, state => give(edit state, ["top", "sub"], "bo"))
      == "only the director changes owners"
  }

  enroll(edit before, "ann")
  _ = before.accounts.update("sub", sub => { sub.deal_closes = time.date(Moment.epoch()) })
  expect broken_by("director", before, state => give(edit state, ["top", "sub"], "bo"))
    == "a deal near closing stays with its representative"
}

type Besides =
  | field
  | parent
  | other_field
  | new_account
  | removal
  | roster
  | pin
  | proposal
  | moves

test "a transfer changes nothing but owners" {
  var before = company_with_proposal()
  before.pins.put(("sub", "manager"), "bo")
  besides = each(Besides.all)
  expect broken_by("director", before, state => {
    give(edit state, ["top", "sub"], "bo")
    match besides {
      :field => _ = state.accounts.update("top", top => { top.workload = 2 })
      :parent => _ = state.accounts.update("sub", sub => { sub.parent = none })
      :other_field => _ = state.accounts.update("solo", solo => { solo.name = "Renamed" })
      :new_account => state.accounts.insert("new", account("bo"))
      :removal => state.accounts.remove("solo")
      :roster => enroll(edit state, "cy")
      :pin => state.pins.remove(("sub", "manager"))
      :proposal => state.proposals.remove("p")
      :moves => state.moves.put("p", [])
    }
  }) == three_ways
}

test "a deal near closing stays with its representative, unless they're leaving" {
  var before = company_with_buyer()
  _ = before.accounts.update("sub", sub => { sub.deal_closes = time.date(Moment.epoch()) })
  rule = "a deal near closing stays with its representative"
  expect broken_by("director", before, state => sell_to_bo(edit state)) == rule

  enroll(edit before, "bo")
  expect broken_by("director", before, state => sell_to_bo(edit state)) == ""

  enroll(edit before, "ann")
  expect broken_by("director", before, state => sell_to_bo(edit state)) == rule
}

test "removing an account takes it from its representative too" {
  var before = company()
  _ = before.accounts.update("sub", sub => { sub.deal_closes = time.date(Moment.epoch()) })
  (listed, rule) = each(("ann", "a deal near closing stays with its representative"), ("bo", ""))
  enroll(edit before, listed)
  expect broken_by("director", before, state => state.accounts.remove("sub")) == rule
}

test "only an analyst changes the roster" {
  expect broken_by("analyst", company(), state => enroll(edit state, "bo")) == ""
  expect broken_by("director", company(), state => enroll(edit state, "bo"))
    == "only an analyst changes the roster"
}

test "a manager pins real accounts, in their own name" {
  rule = "a manager pins real accounts, in their own name"
  expect broken_by("manager", company(), state => state.pins.put(("sub", "manager"), "bo")) == ""
  expect broken_by("manager", company(), state => state.pins.put(("sub", "other"), "bo")) == rule
  expect broken_by("manager", company(), state => state.pins.put(("gone", "manager"), "bo")) == rule
  expect broken_by("analyst", company(), state => state.pins.put(("sub", "analyst"), "bo")) == rule
}

test "only its manager or the director withdraws a pin, unless the manager is removed" {
  var before = company()
  before.users.insert("rival", User { name: "rival", role: :manager })
  before.pins.put(("sub", "manager"), "bo")
  user = each("manager", "director", "rival", "analyst", "representative", "admin", "")
  expect broken_by(user, before, state => state.pins.remove(("sub", "manager")))
    == if user is "manager" | "director" {
      ""
    } else {
      "only its manager or the director withdraws a pin"
    }

  expect broken_by("admin", before, state => {
    state.users.remove("manager")
    state.pins.remove(("sub", "manager"))
  }) == ""
}

test "a pin is removed with its account, and with its manager" {
  var before = company()
  before.pins.put(("sub", "manager"), "bo")
  expect broken_by("director", before, state => state.accounts.remove("sub"))
    == "a pin is removed with its account"
  expect broken_by("admin", before, state => state.users.remove("manager"))
    == "a pin is removed with its manager"
}

fn load_of_bo() -> Load {
  Load {
    representative: "bo",
    target: 3,
    tolerance_percent: 50,
    current: 1,
    proposed: 3,
    is_met: true,
  }
}

fn add_proposal(edit state: State, id: Str) {
  report = Report {
    pin_conflicts: [],
    unmet_targets: [],
    outside_region: [],
    leaving: ["ann"],
    workloads: [load_of_bo()],
  }

  state.proposals.insert(id, Proposal {
    input_version: 0,
    made_by: "analyst",
    made_at: Moment.epoch(),
    moved_accounts: 2,
    report,
  })

  state.moves.insert(id, state.book()
    .map((moved, account) => Move { id: moved, account, to: "bo" }))
}

test "a proposal's moves never change" {
  var before = company()
  add_proposal(edit before, "p")
  expect broken_by("analyst", before, state => state.moves.put("p", []))
    == "a proposal's moves never change"
}

type Rewrite = input_version | report | count | changes

test "a proposal isn't rewritten, before its acceptance or along with it" {
  (rewrite, is_accepted) = (each(Rewrite.all), each(false, true))
  expect broken_by("director", company_with_proposal(), state => {
    if is_accepted { accept_p(edit state) }
    _ = state.proposals.update("p", proposal => match rewrite {
      :input_version => proposal.input_version -= 1
      :report => proposal.report.leaving.push("someone")
      :count => proposal.moved_accounts = 0
      :changes => proposal.change_list = ChangeList { revises: "q", changes: [] }
    })
  }) == "a proposal only changes by being accepted"
}

test "a proposal is saved and removed with its moves" {
  rule = "a proposal is saved and removed with its moves"
  before = company_with_proposal()
  proposal = before.proposals.get("p") else panic("it was just added")
  expect broken_by("analyst", before, state => state.proposals.remove("p")) == rule
  expect broken_by("analyst", before, state => state.proposals.insert("q", proposal)) == rule
  expect broken_by("analyst", before, state => {
    state.proposals.insert("q", proposal)
    state.moves.insert("q", [])
  }) == rule

  expect broken_by("analyst", before, state => {
    state.proposals.remove("p")
    state.moves.remove("p")
  }) == ""
}

test "a proposal can't be saved with a version of the inputs that's yet to come" {
  (input_version, rule) =
    each((-1, ""), (0, ""), (1, "a proposal is made from inputs that were already saved"))
  expect broken_by("analyst", company(), state => {
    add_proposal(edit state, "p")
    _ = state.proposals.update("p", proposal => { proposal.input_version = input_version })
  }) == rule
}

type Meanwhile = nothing | account | roster | pin | transfers_there_and_back

test "a plan is saved as stale if its inputs changed while it was being made" {
  var state = company()
  enroll(edit state, "bo")
  (today, meanwhile) = (time.date(Moment.epoch()), each(Meanwhile.all))
  (plan, counts) = (Plan(state.inputs(today)), state.counts())
  match meanwhile {
    :nothing => {}
    :account => state.accounts.put("new", account("ann"))
    :roster => enroll(edit state, "bo", target: 4)
    :pin => state.pins.put(("sub", "manager"), "bo")
    :transfers_there_and_back => state.transfers += 2
  }

  state.add_proposal("p", plan, counts, "analyst", Moment.epoch())
  expect state.status_of("p", today) == if meanwhile is :nothing { Status.open } else { :stale }
  expect state.moves.get("p") == plan.moves and state.proposals.get("p")?.report == plan.report
}

test "at most 100 proposals are unaccepted" {
  expect broken_by(
    "analyst",
    company(),
    state => for n in 0..100 { add_proposal(edit state, "{n}") },
  ) == ""
  expect broken_by(
    "analyst",
    company(),
    state => for n in 0..101 { add_proposal(edit state, "{n}") },
  ) != ""
}

const one_leaver = Warnings { leaving: 1 }

fn mark_accepted(edit state: State, acknowledged: Warnings = one_leaver) {
  _ = state.proposals.update("p", proposal => {
    proposal.accepted = Acceptance { by: "director", at: Moment.epoch(), acknowledged }
  })
}

test "of a proposal that an older release saved, it's told whether another was accepted since" {
  // These are the accepted one's input version, moves and time, where the older one has 0 for each.
  (input_version, moved_accounts, at, is_since) = each(
    (-1, 2, 1s, false),
    (1, 0, 0s - 1s, true),
    (0, 2, 0s - 1s, true),
    (0, 0, 0s - 1s, false),
    (0, 0, 0s, true),
  )

  var state = company()
  add_proposal(edit state, "older")
  older = state.proposals.get("older") else panic("it was just added")
  expect not state.has_accepted_since(older)

  accepted = Acceptance { by: "director", at: Moment.epoch() + at, acknowledged: one_leaver }
  state.proposals.insert("other", Proposal { ..older, input_version, moved_accounts, accepted })
  expect state.has_accepted_since(older) == is_since
  expect state.status_of("older", time.date(Moment.epoch()))
    == if is_since { Status.stale } else { :open }
}

// Accepts the proposal "p", which gives Ann's family to Bo.
fn accept_p(edit state: State, acknowledged: Warnings = one_leaver) {
  give(edit state, ["top", "sub"], "bo")
  mark_accepted(edit state, acknowledged)
}

// Bo is the whole roster, and the proposal leaves his own account, "solo", alone.
fn company_with_proposal() -> State {
  var state = company()
  enroll(edit state, "bo")
  add_proposal(edit state, "p")
  state.accounts.insert("solo", account("bo"))
  state
}

const fair_acceptance = "the director accepts a whole, open proposal, knowing its warnings"

test "the director accepts a whole, open proposal, knowing its warnings" {
  var before = company_with_proposal()
  expect broken_by("director", before, state => accept_p(edit state)) == ""
  expect broken_by("director", before, state => mark_accepted(edit state)) == fair_acceptance
  expect broken_by("director", before, state => accept_p(edit state, Warnings {
    ..one_leaver,
    unmet_targets: 1,
  })) == fair_acceptance

  for leaving in [0, 2] {
    expect broken_by("director", before, state => accept_p(edit state, Warnings { leaving }))
      == fair_acceptance
  }

  before.input_version += 1
  expect broken_by("director", before, state => accept_p(edit state)) == fair_acceptance
}

test "a proposal isn't accepted once another has been since it was made" {
  (acceptances_before, rule) = each((0, fair_acceptance), (1, ""))
  var before = company_with_proposal()
  _ = before.proposals.update("p", proposal => { proposal.acceptances_before = acceptances_before })
  proposal = before.proposals.get("p") else panic("it was just added")
  accepted = Acceptance { by: "director", at: Moment.epoch(), acknowledged: one_leaver }
  before.proposals.insert("other", Proposal { ..proposal, accepted })
  expect broken_by("director", before, state => accept_p(edit state)) == rule
}

test "only the director accepts a proposal, even one that moves nothing" {
  var before = company_with_proposal()
  give(edit before, ["top", "sub"], "bo")
  before.moves.put("p", [])
  edit_report(edit before, shown => shown.leaving.clear())
  expect broken_by("director", before, state => mark_accepted(edit state, Warnings {})) == ""
  expect broken_by("analyst", before, state => mark_accepted(edit state, Warnings {}))
    == fair_acceptance
}

type Extra = other_owner | other_field | moved_field | new_account | removed_account

test "an acceptance changes nothing about the accounts but the owners that it showed" {
  extra = each(Extra.all)
  expect broken_by("director", company_with_proposal(), state => {
    accept_p(edit state)
    match extra {
      :other_owner => give(edit state, ["solo"], "cy")
      :other_field => _ = state.accounts.update("solo", solo => { solo.name = "Renamed" })
      :moved_field => _ = state.accounts.update("sub", sub => { sub.parent = none })
      :new_account => state.accounts.insert("new", account("bo"))
      :removed_account => state.accounts.remove("solo")
    }
  }) == fair_acceptance
}

test "an acceptance can't put back an account as it was when the proposal was made" {
  var before = company_with_proposal()
  _ = before.accounts.update("sub", sub => { sub.name = "Renamed" })
  expect broken_by("director", before, state => {
    accept_p(edit state)
    state.accounts.put("sub", account("bo", "top"))
  }) == fair_acceptance
}

test "after a reshuffle, every owner is on the roster" {
  var before = company_with_proposal()
  before.accounts.insert("forgotten", account("cy"))
  expect broken_by("director", before, state => accept_p(edit state))
    == "after a reshuffle, every owner is on the roster"
}

const true_report = "an accepted proposal reported each missed target and each pin that it overrode"

fn edit_report(edit state: State, change: fn(edit Report)) {
  _ = state.proposals.update("p", proposal => change(edit proposal.report))
}

test "an accepted proposal warned of a target just if it's missed" {
  // Bo ends up with 3, and his tolerance is 50%.
  (target, is_missed) = each((0, true), (1, true), (2, false), (6, false), (7, true))
  var before = company_with_proposal()
  enroll(edit before, "bo", target)
  expect broken_by("director", before, state => accept_p(edit state))
    == if is_missed { true_report } else { "" }

  edit_report(edit before, shown => shown.unmet_targets.push(load_of_bo()))
  expect broken_by("director", before, state => accept_p(edit state, Warnings {
    ..one_leaver,
    unmet_targets: 1,
  })) == if is_missed { "" } else { true_report }
}

test "an accepted proposal gave everyone's real workload" {
  var before = company_with_proposal()
  if each(false, true) {
    enroll(edit before, "cy", target: 0)
  } else {
    edit_report(edit before, shown => shown.workloads[0].proposed = 2)
  }

  expect broken_by("director", before, state => accept_p(edit state)) == true_report
}

test "an accepted proposal warned of each pin that it overrode" {
  var before = company_with_proposal()
  before.pins.put(("top", "manager"), "bo")
  expect broken_by("director", before, state => accept_p(edit state)) == ""

  before.pins.put(("sub", "manager"), "ann")
  expect broken_by("director", before, state => {
    accept_p(edit state)
    _ = state.pins.remove_range(:all)
  }) == true_report

  pin = Pin { account: "sub", representative: "ann", manager: "manager" }
  conflict = PinConflict { pin, cause: :not_on_roster, family: "top", owner: "bo" }
  edit_report(edit before, shown => shown.pin_conflicts.push(conflict))
  expect broken_by("director", before, state => accept_p(edit state, Warnings {
    ..one_leaver,
    pin_conflicts: 1,
  })) == ""
}

test "an accepted proposal listed just the owners who were leaving" {
  listed = each<List<Text>>([], ["cy"], ["ann", "ann"], ["ann", "bo"], ["ann", "cy"])
  var before = company_with_proposal()
  edit_report(edit before, shown => shown.leaving = listed)
  stated = Warnings { leaving: listed.size }
  expect broken_by("director", before, state => accept_p(edit state, stated))
    == "an accepted proposal listed just the owners who were leaving"
}

test "an accepted proposal is kept as it is" {
  var before = company()
  add_proposal(edit before, "p")
  mark_accepted(edit before)
  rule = "an accepted proposal is kept as it is"
  expect broken_by("director", before, state => {
    state.proposals.remove("p")
    state.moves.remove("p")
  }) == rule

  expect broken_by("director", before, state => {
    _ = state.proposals.update("p", proposal => { proposal.accepted = none })
  }) == rule
}

test "there are at most 50,000 accounts, and as many pins" {
  (count, is_allowed) = each((50_000, true), (50_001, false))
  expect broken_by("analyst", company(), state => {
    for n in 2..count { state.accounts.put("a{n}", account("ann")) }
  }) == if is_allowed { "" } else { "There can be at most 50,000 accounts." }

  var before = company()
  for n in 1..count { before.pins.put(("a{n}", "manager"), "bo") }
  expect broken_by("manager", before, state => state.pins.put(("top", "manager"), "bo"))
    == if is_allowed { "" } else { "There can be at most 50,000 pins." }
}

// Rules that refused everything would be proved too.
test "the rules let any company be uploaded, and its plan be saved and accepted" (drawn: Drawn) {
  inputs = drawn.inputs()
  var state = company()
  expect broken_by("analyst", state, after => after.save_accounts(inputs.book)) == ""
  state.save_accounts(inputs.book)
  for id, person in inputs.roster { state.representatives.put(id, person) }
  for pin in inputs.pins {
    state.pins.put((pin.account, pin.representative), pin.representative)
  }

  for pin in inputs.pins {
    state.users.put(pin.representative, User { name: pin.representative, role: :manager })
  }

  (plan, now) = (Plan(state.inputs(inputs.today)), samples.midnight(0))
  expect broken_by(
    "analyst",
    state,
    after => after.add_proposal("p", plan, state.counts(), "analyst", now),
    now,
  ) == ""
  state.add_proposal("p", plan, state.counts(), "analyst", now)
  expect broken_by("director", state, after => {
    after.make_moves("p")
    after.remove_pins(after.pins.keys_in(:all))
    mark_accepted(edit after, plan.report.warnings())
  }, now) == ""
}
