// The rules that every change to the State has to pass. One that breaks a rule isn't saved. A rule
// that's followed by a `proved require` is also proved of every route.
part of state

pub State is saved_state.Stored {
  keeps_members = true

  fn add_to_change(before: State, edit after: State, edit _tx: Tx) { after.count_change(before) }

  fn rules(before: State, after: State, edit tx: Tx) {
    // A new table won't compile until it's listed here, as a reminder to give it rules.
    State {
      users: _,
      accounts: _,
      representatives: _,
      pins: _,
      proposals: _,
      moves: _,
      input_version: _,
      transfers: _,
      last_transfers: _,
    } = after

    role = before.role_of(tx.user_id)
    check_users(before, after, edit tx)
    check_families(before, after, edit tx)
    check_owners(before, after, role, edit tx)
    check_roster(before, after, role, edit tx)
    check_pins(before, after, role, edit tx)
    check_proposals(before, after, edit tx)
    check_acceptances(before, after, role, edit tx)
    check_limits(after, edit tx)

    // Each route has to prove that the data stays valid. This line has to be here and not in a
    // helper, since it's what passes the helpers' `proved require` lines on to the routes too.
    if not tx.skips_proof {
      proved require if before.is_valid() { after.follows_from(before) }
      prove_fair_acceptances(before, after)
    }
  }
}

// Whether this change has left a table as it was.
inline fn is_unchanged<K: store.SavedKey, V: Copy + Owned + Equal, By: store.Indexes<K, V>>(
  before: store.Table<K, V, store.InMemory, By>,
  after: store.Table<K, V, store.InMemory, By>,
) -> Bool {
  after.all_changes(before, (_, _, _) => false)
}

// ---- Users and the roster

inline fn check_users(before: State, after: State, edit tx: Tx) {
  by_admin = after.users.all_changes(before.users, (_, _, _) => tx.role >= admin_role)
  tx.guard_rule("only the administrator changes users", by_admin)
}

inline fn check_roster(before: State, after: State, role: Role?, edit tx: Tx) {
  by_analyst =
    after.representatives.all_changes(before.representatives, (_, _, _) => role == :analyst)
  tx.guard_rule("only an analyst changes the roster", by_analyst)
}

// ---- Families

inline fn check_families(before: State, after: State, edit tx: Tx) {
  together = after.accounts.all_changes(before.accounts, (id, _, _) => after.is_with_family(id))
  tx.guard_rule("a corporate family is never divided", together)
  tx.guard_rule("no account is its own subsidiary", after.has_no_new_loop(before))
}

// Whether this account has the same owner as its parent and its subsidiaries. If it doesn't exist,
// it mustn't have any subsidiaries.
fn State.is_with_family(self, id: Str) -> Bool {
  owner = @accounts.get(id)?.owner
  if @accounts.get(id)?.parent is some(parent) and @accounts.get(parent)?.owner != owner {
    return false
  }

  for child in @accounts.all_with_key(it => it.parent, id) {
    if owner != child.value().owner { return false }
  }

  true
}

// Whether each account that got a new parent still has a top parent. Any new loop has to pass
// through one of those.
fn State.has_no_new_loop(self, before: State) -> Bool {
  var relinked = List<Text>()
  _ = @accounts.all_changes(before.accounts, (id, was, now) => {
    if now?.parent is not none and now?.parent != was?.parent { relinked.push(id) }
    true
  })

  // Each account is climbed once. Meeting an earlier climb is fine, since that one reached a top.
  var climb_of = Map<Text, Size>()
  for climb, id in relinked {
    var at: Text? = id
    while at is some(member) and not climb_of.has(member) {
      climb_of[member] = climb
      at = @accounts.get(member)?.parent
    }

    if at is some(met) and climb_of[met] == climb { return false }
  }

  true
}

// ---- Owners

inline fn check_owners(before: State, after: State, role: Role?, edit tx: Tx) {
  owners_kept = after.accounts.all_changes(before.accounts, (_, was, now) => {
    was is none or was?.owner == now?.owner
  })

  tx.guard_rule("only the director changes owners", owners_kept or role == :director)

  today = time.date(tx.now)
  deals_stay = after.accounts.all_changes(before.accounts, (_, was, now) => match was {
    some(account) => now?.owner == account.owner or not before.must_stay(account, today)
    none => true
  })

  tx.guard_rule("a deal near closing stays with its representative", deals_stay)
  proved require if not tx.skips_proof and before.is_valid() { deals_stay }

  // `check_acceptances` allows just the proposal's moves.
  accepts_none = after.proposals.all_changes(before.proposals, (_, _, now) => now?.accepted is none)
  kept_owners = tx.keeps_rule(
    "an owner only changes by an acceptance, an acquisition or a transfer",
    not accepts_none or after.has_moved_just_acquired(before) or after.has_just_transferred(before),
  )

  proved require kept_owners
}

// Whether each account that changed owner either has a new parent, whose owner it went to, or has
// kept its parent. Families are undivided and have no loops, so one that kept its parent is below
// one that was acquired.
fn State.has_moved_just_acquired(self, before: State) -> Bool {
  @accounts.all_changes(before.accounts, (_, was, now) => match (was, now) {
    (some(earlier), some(account)) if account.owner != earlier.owner => {
      parent = account.parent else return false
      earlier.parent == parent or before.accounts.get(parent)?.owner == account.owner
    }
    else => true
  })
}

// Whether nothing has changed but accounts' owners, each to someone on the roster.
fn State.has_just_transferred(self, before: State) -> Bool {
  State {
    users,
    accounts,
    representatives,
    pins,
    proposals,
    moves,
    input_version: _,
    transfers: _,
    last_transfers: _,
  } = self

  just_owners = accounts.all_changes(before.accounts, (_, was, now) => match (was, now) {
    (some(earlier), some(account)) =>
      account == Account { ..earlier, owner: account.owner } and representatives.has(account.owner)
    else => false
  })

  just_owners
    and is_unchanged(before.users, users)
    and is_unchanged(before.representatives, representatives)
    and is_unchanged(before.pins, pins)
    and is_unchanged(before.proposals, proposals)
    and is_unchanged(before.moves, moves)
}

// ---- Pins

inline fn check_pins(before: State, after: State, role: Role?, edit tx: Tx) {
  own_pins = after.pins.all_changes(before.pins, ((account, manager), _, now) => {
    now is none or (role == :manager and manager == tx.user_id and after.accounts.has(account))
  })

  tx.guard_rule("a manager pins real accounts, in their own name", own_pins)

  may_withdraw = after.pins.all_changes(before.pins, ((_, manager), _, now) => {
    now is not none or manager == tx.user_id or role == :director or not after.users.has(manager)
  })

  tx.guard_rule("only its manager or the director withdraws a pin", may_withdraw)

  no_stray_pins = after.accounts.all_changes(before.accounts, (id, _, now) => {
    now is not none or after.pins.count_under(id) == 0
  })

  kept_pins = tx.keeps_rule("a pin is removed with its account", no_stray_pins)
  proved require kept_pins

  no_ownerless_pins = after.users.all_changes(before.users, (id, _, now) => {
    now is not none or after.pins.count_by(it => it.manager, id) == 0
  })

  tx.guard_rule("a pin is removed with its manager", no_ownerless_pins)
}

// ---- Proposals

inline fn check_proposals(before: State, after: State, edit tx: Tx) {
  moves_are_fixed = after.moves.all_changes(
    before.moves,
    (id, _, _) => after.proposals.has(id) != before.proposals.has(id),
  )

  kept_moves = tx.keeps_rule("a proposal's moves never change", moves_are_fixed)
  proved require kept_moves

  proposals_are_fixed = after.proposals.all_changes(
    before.proposals,
    (_, was, now) => match (was, now) {
      (some(shown), some(saved)) => saved == Proposal { ..shown, accepted: saved.accepted }
      else => true
    },
  )

  kept_proposals = tx.keeps_rule("a proposal only changes by being accepted", proposals_are_fixed)
  proved require kept_proposals

  have_their_moves = after.proposals.all_changes(before.proposals, (id, was, now) => {
    is_edit = was is not none and now is not none
    is_edit or now?.moved_accounts == after.moves.read(id, list => Int(list.size))
  })

  kept_both = tx.keeps_rule("a proposal is saved and removed with its moves", have_their_moves)
  proved require kept_both

  // One with a later version would become open by itself, for inputs that it never saw.
  from_the_past = after.proposals.all_new_values(
    before.proposals,
    proposal => proposal.input_version,
    input_version => input_version <= before.input_version,
  )

  kept_past = tx.keeps_rule("a proposal is made from inputs that were already saved", from_the_past)
  proved require kept_past
}

// ---- Acceptances

inline fn check_acceptances(before: State, after: State, role: Role?, edit tx: Tx) {
  today = time.date(tx.now)
  accepted_fairly = after.proposals.all_changes(before.proposals, (id, was, now) => {
    acceptance = now?.accepted else return true
    role == :director
      and was is some(shown)
      and before.status_of(id, today) is :open
      and acceptance.acknowledged == shown.report.warnings()
      and after.has_made_just_moves(before, id)
  })

  tx.guard_rule(
    "the director accepts a whole, open proposal, knowing its warnings",
    accepted_fairly,
  )

  // These look at every account, but only when a proposal is accepted.
  _ = after.proposals.all_changes(before.proposals, (_, _, now) => {
    if now is some(proposal) and proposal.accepted is not none {
      workloads = after.workloads()
      tx.guard_rule(
        "after a reshuffle, every owner is on the roster",
        workloads.all((owner, _) => after.representatives.has(owner)),
      )

      tx.guard_rule(
        "an accepted proposal reported each missed target and each pin that it overrode",
        after.has_reported_targets(proposal.report, workloads)
          and after.has_reported_pins(before, proposal.report),
      )

      tx.guard_rule(
        "an accepted proposal listed just the owners who were leaving",
        before.has_just_leavers(proposal.report),
      )
    }

    true
  })

  history_is_kept = after.proposals.all_old_rows(before.proposals, was => was.accepted is none)
  kept_history = tx.keeps_rule("an accepted proposal is kept as it is", history_is_kept)
  proved require kept_history
}

// Whether each account that the proposal moves was as it showed, and has only got its new owner,
// and no other account was added, edited or removed.
fn State.has_made_just_moves(self, before: State, proposal: Str) -> Bool {
  before.moves.read(proposal, moves => {
    moved = Set.of(moves.map(move => move.id))
    @accounts.all_changes(before.accounts, (id, _, _) => moved.has(id)) and moves.all(move => {
      before.accounts.get(move.id) == move.account
        and @accounts.get(move.id) == Account { ..move.account, owner: move.to }
    })
  }) == true
}

// The total workload of each owner's accounts.
fn State.workloads(self) -> Map<Text, Int> {
  var totals = Map<Text, Int>()
  for row in @accounts.all() {
    account = row.value()
    totals.get_or_insert(account.owner, 0) += account.workload
  }

  totals
}

// Whether the report gave everyone's workload as it has turned out, and warned of each missed
// target. This shares no code with the report, so that one slip can't be in both.
fn State.has_reported_targets(self, report: Report, workloads: Map<Text, Int>) -> Bool {
  shown = Map.of(report.workloads, load => (load.representative, load.proposed))
  warned = Set.of(report.unmet_targets.map(load => load.representative))
  @roster().all((id, person) => {
    workload = workloads.get(id) else 0
    is_missed = 100 * (workload - person.target).abs() > person.target * person.tolerance_percent
    shown.get(id) == workload and warned.has(id) == is_missed
  })
}

// Whether the report warned of each earlier pin that the accounts don't follow now.
fn State.has_reported_pins(self, before: State, report: Report) -> Bool {
  warned = Set.of(report.pin_conflicts.map(conflict => conflict.pin))
  before.all_pins().all(pin => {
    @accounts.get(pin.account)?.owner == pin.representative or warned.has(pin)
  })
}

// Whether the report's leavers are the owners who are missing from the roster, once each.
fn State.has_just_leavers(self, report: Report) -> Bool {
  missing = @workloads().keys().filter(owner => not @representatives.has(owner))
  report.leaving.sorted() == missing.sorted()
}

// ---- Limits

const max_unaccepted = 100

inline fn check_limits(after: State, edit tx: Tx) {
  tx.guard_rule(
    "at most 100 proposals are unaccepted",
    after.proposals.count_by(it => it.status, "unaccepted") <= max_unaccepted,
    message: "There are 100 unaccepted proposals. Delete one first.",
  )

  tx.guard_rule(
    "there are at most 50,000 pins",
    after.pins.size() <= max_pins,
    message: "There can be at most 50,000 pins.",
  )

  tx.guard_rule(
    "there are at most 50,000 accounts",
    after.accounts.size() <= max_accounts,
    message: "There can be at most 50,000 accounts.",
  )
}
