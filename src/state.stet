// The stored data, and the rules that every change to it has to pass.
import time
import server/saved_state { Tx }
import server/store
import ./book { Account, Book, Id, max_accounts }
import ./changes { ChangeList }
import ./moves { Move }
import ./pins { max_pins, Pin }
import ./planner { Earlier, Inputs }
import ./plans { Plan }
import ./report { Report, Warnings }
import ./roster { Representative, Roster }

part state/edits, state/staleness, state/valid

pub type Role = analyst | manager | director | representative

// `roster_id` is what accounts and rosters call a representative.
pub data User { name: Text, role: Role, roster_id: Id? = none }

// state/staleness.stet explains `input_version`, `acceptances_before` and `transfers_before`.
pub data Proposal {
  input_version: Int,
  made_by: Text,
  made_at: Moment,
  moved_accounts: Int,
  report: Report,
  accepted: Acceptance? = none,
  change_list: ChangeList? = none,  // if it revises another
  acceptances_before: Int? = none,
  transfers_before: Int = 0,
}

pub Proposal is store.Row { input_version as "revision" }

pub data Acceptance { by: Text, at: Moment, acknowledged: Warnings }

const max_unaccepted = 100

pub data ProposalIndexes { status: store.Index<Text> }

pub ProposalIndexes is store.Indexes<Text, Proposal> {
  fn add_keys(edit self, _id: Text, proposal: Proposal) {
    @status.add(if proposal.accepted is none { "unaccepted" } else { "accepted" })
  }
}

pub data AccountIndexes { owner: store.Index<Text>, parent: store.Index<Text> }

pub AccountIndexes is store.Indexes<Text, Account> {
  fn add_keys(edit self, _id: Text, account: Account) {
    @owner.add(account.owner)
    if account.parent is some(parent) { @parent.add(parent) }
  }
}

pub data PinIndexes { manager: store.Index<Text> }

pub PinIndexes is store.Indexes<(Text, Text), Id> {
  fn add_keys(edit self, key: (Text, Text), _representative: Id) { @manager.add(key.1) }
}

// One server holds one company's data.
pub type State {
  // By member id. The administrator has no row, and so no part in a reshuffle.
  pub users: store.Table<Text, User> = store.Table(),
  pub readonly accounts: store.Table<Text, Account, store.InMemory, AccountIndexes> = store.Table(),
  pub representatives: store.Table<Text, Representative> = store.Table(),  // the latest roster
  // By account and the manager's member id, so that one manager's pin never replaces another's.
  pub readonly pins: store.Table<(Text, Text), Id, store.InMemory, PinIndexes> = store.Table(),
  pub readonly proposals: store.Table<Text, Proposal, store.InMemory, ProposalIndexes> =
    store.Table(),
  pub readonly moves: store.Table<Text, List<Move>> = store.Table(),  // by proposal
  // Counts the changes to accounts, the roster and pins.
  input_version: Int = 0,
  // Counts the transfers that moved anything. Older releases didn't count theirs.
  transfers: Int = 0,
  // By account, the number of the last transfer that moved it. A row outlasts its account, which
  // may be uploaded again.
  last_transfers: store.Table<Text, Int> = store.Table(),
}

pub State is store.Tables { input_version as "revision" }

pub const database = saved_state.Database<State>.new()

// The administrator's role in server/members, where everyone else has 0.
pub const admin_role = 1

pub fn State.role_of(self, user_id: Str) -> Role? { @users.get(user_id)?.role }

pub fn State.name_of(self, user_id: Str) -> Text {
  @users.get(user_id)?.name else panic("only a user gets this far")
}

pub fn State.book(self) -> Book {
  claim every id: Text { result.get(id) == @accounts.row(id) }

  @accounts.all().to_map()
}

pub fn State.roster(self) -> Roster {
  claim every id: Text { result.get(id) == @representatives.row(id) }

  @representatives.all().to_map()
}

// In the order of their accounts.
pub fn State.all_pins(self) -> List<Pin> {
  claim @has_pins(result)

  @pins.all().to_list().map((((account, user_id), representative)) => {
    manager = @users.get(user_id) else panic("a pin is removed with its manager")
    Pin { account, representative, manager: manager.name }
  })
}

pub fn State.inputs(self, today: time.Date) -> Inputs {
  Inputs { book: @book(), roster: @roster(), pins: @all_pins(), today }
}

// Nobody is leaving until there's a roster.
fn State.is_leaving(self, id: Str) -> Bool {
  @representatives.size() > 0 and not @representatives.has(id)
}

pub fn State.must_stay(self, account: Account, today: time.Date) -> Bool {
  account.is_closing(today) and not @is_leaving(account.owner)
}

// Whether this account has the same owner as its parent and its subsidiaries. If it doesn't exist,
// it mustn't have any subsidiaries.
fn State.is_with_family(self, id: Str) -> Bool {
  owner = @accounts.get(id)?.owner
  if @accounts.get(id)?.parent is some(parent) and @accounts.get(parent)?.owner != owner {
    return false
  }

  for child in @accounts.all_with_key(it => it.parent, id) {
    if owner != child.value().owner { return false }
  }

  true
}

// Whether each account that got a new parent still has a top parent. Any new loop has to pass
// through one of those.
fn State.has_no_new_loop(self, before: State) -> Bool {
  var relinked = List<Text>()
  _ = @accounts.all_changes(before.accounts, (id, was, now) => {
    if now?.parent is not none and now?.parent != was?.parent { relinked.push(id) }
    true
  })

  // Each account is climbed once. Meeting an earlier climb is fine, since that one reached a top.
  var climb_of = Map<Text, Size>()
  for climb, id in relinked {
    var at: Text? = id
    while at is some(member) and not climb_of.has(member) {
      climb_of[member] = climb
      at = @accounts.get(member)?.parent
    }

    if at is some(met) and climb_of[met] == climb { return false }
  }

  true
}

// Whether each account that changed owner either has a new parent, whose owner it went to, or has
// kept its parent. Families are undivided and have no loops, so one that kept its parent is below
// one that was acquired.
fn State.has_moved_just_acquired(self, before: State) -> Bool {
  @accounts.all_changes(before.accounts, (_, was, now) => match (was, now) {
    (some(earlier), some(account)) if account.owner != earlier.owner => {
      parent = account.parent else return false
      earlier.parent == parent or before.accounts.get(parent)?.owner == account.owner
    }
    else => true
  })
}

// Whether nothing has changed but accounts' owners, each to someone on the roster.
fn State.has_just_transferred(self, before: State) -> Bool {
  State {
    users,
    accounts,
    representatives,
    pins,
    proposals,
    moves,
    input_version: _,
    transfers: _,
    last_transfers: _,
  } = self

  just_owners = accounts.all_changes(before.accounts, (_, was, now) => match (was, now) {
    (some(earlier), some(account)) =>
      account == Account { ..earlier, owner: account.owner } and representatives.has(account.owner)
    else => false
  })

  just_owners
    and users.all_changes(before.users, (_, _, _) => false)
    and representatives.all_changes(before.representatives, (_, _, _) => false)
    and pins.all_changes(before.pins, (_, _, _) => false)
    and proposals.all_changes(before.proposals, (_, _, _) => false)
    and moves.all_changes(before.moves, (_, _, _) => false)
}

// Whether each account that the proposal moves was as it showed, and has only got its new owner,
// and no other account was added, edited or removed.
fn State.has_made_just_moves(self, before: State, proposal: Str) -> Bool {
  before.moves.read(proposal, moves => {
    moved = Set.of(moves.map(move => move.id))
    @accounts.all_changes(before.accounts, (id, _, _) => moved.has(id)) and moves.all(move => {
      before.accounts.get(move.id) == move.account
        and @accounts.get(move.id) == Account { ..move.account, owner: move.to }
    })
  }) == true
}

// The total workload of each owner's accounts.
fn State.workloads(self) -> Map<Text, Int> {
  var totals = Map<Text, Int>()
  for row in @accounts.all() {
    account = row.value()
    totals.get_or_insert(account.owner, 0) += account.workload
  }

  totals
}

// Whether the report gave everyone's workload as it has turned out, and warned of each missed
// target. This shares no code with the report, so that one slip can't be in both.
fn State.has_reported_targets(self, report: Report, workloads: Map<Text, Int>) -> Bool {
  shown = Map.of(report.workloads, load => (load.representative, load.proposed))
  warned = Set.of(report.unmet_targets.map(load => load.representative))
  @roster().all((id, person) => {
    workload = workloads.get(id) else 0
    is_missed = 100 * (workload - person.target).abs() > person.target * person.tolerance_percent
    shown.get(id) == workload and warned.has(id) == is_missed
  })
}

// Whether the report warned of each earlier pin that the accounts don't follow now.
fn State.has_reported_pins(self, before: State, report: Report) -> Bool {
  warned = Set.of(report.pin_conflicts.map(conflict => conflict.pin))
  before.all_pins().all(pin => {
    @accounts.get(pin.account)?.owner == pin.representative or warned.has(pin)
  })
}

// Whether the report's leavers are the owners who are missing from the roster, once each.
fn State.has_just_leavers(self, report: Report) -> Bool {
  missing = @workloads().keys().filter(owner => not @representatives.has(owner))
  report.leaving.sorted() == missing.sorted()
}

pub State is saved_state.Stored {
  keeps_members = true

  fn add_to_change(before: State, edit after: State, edit _tx: Tx) { after.count_change(before) }

  fn rules(before: State, after: State, edit tx: Tx) {
    // A new table won't compile until it's listed here.
    State {
      users,
      accounts,
      representatives,
      pins,
      proposals,
      moves,
      input_version: _,
      transfers: _,
      last_transfers: _,
    } = after

    role = before.role_of(tx.user_id)

    by_admin = users.all_changes(before.users, (_, _, _) => tx.role >= admin_role)
    tx.guard_rule("only the administrator changes users", by_admin)

    together = accounts.all_changes(before.accounts, (id, _, _) => after.is_with_family(id))
    tx.guard_rule("a corporate family is never divided", together)
    tx.guard_rule("no account is its own subsidiary", after.has_no_new_loop(before))

    owners_kept = accounts.all_changes(before.accounts, (_, was, now) => {
      was is none or was?.owner == now?.owner
    })

    tx.guard_rule("only the director changes owners", owners_kept or role == :director)

    today = time.date(tx.now)
    deals_stay = accounts.all_changes(before.accounts, (_, was, now) => match was {
      some(account) => now?.owner == account.owner or not before.must_stay(account, today)
      none => true
    })

    tx.guard_rule("a deal near closing stays with its representative", deals_stay)

    // The rule on acceptances, below, allows just the proposal's moves.
    accepts_none = proposals.all_changes(before.proposals, (_, _, now) => now?.accepted is none)
    kept_owners = tx.keeps_rule(
      "an owner only changes by an acceptance, an acquisition or a transfer",
      not accepts_none
        or after.has_moved_just_acquired(before)
        or after.has_just_transferred(before),
    )

    proved require kept_owners

    by_analyst = representatives.all_changes(before.representatives, (_, _, _) => role == :analyst)
    tx.guard_rule("only an analyst changes the roster", by_analyst)

    own_pins = pins.all_changes(before.pins, ((account, manager), _, now) => {
      now is none or (role == :manager and manager == tx.user_id and accounts.has(account))
    })

    tx.guard_rule("a manager pins real accounts, in their own name", own_pins)

    may_withdraw = pins.all_changes(before.pins, ((_, manager), _, now) => {
      now is not none or manager == tx.user_id or role == :director or not users.has(manager)
    })

    tx.guard_rule("only its manager or the director withdraws a pin", may_withdraw)

    no_stray_pins = accounts.all_changes(before.accounts, (id, _, now) => {
      now is not none or pins.count_under(id) == 0
    })

    kept_pins = tx.keeps_rule("a pin is removed with its account", no_stray_pins)
    proved require kept_pins

    no_ownerless_pins = users.all_changes(before.users, (id, _, now) => {
      now is not none or pins.count_by(it => it.manager, id) == 0
    })

    tx.guard_rule("a pin is removed with its manager", no_ownerless_pins)

    moves_are_fixed =
      moves.all_changes(before.moves, (id, _, _) => proposals.has(id) != before.proposals.has(id))
    kept_moves = tx.keeps_rule("a proposal's moves never change", moves_are_fixed)
    proved require kept_moves

    proposals_are_fixed = proposals.all_changes(
      before.proposals,
      (_, was, now) => match (was, now) {
        (some(shown), some(saved)) => saved == Proposal { ..shown, accepted: saved.accepted }
        else => true
      },
    )

    kept_proposals = tx.keeps_rule("a proposal only changes by being accepted", proposals_are_fixed)
    proved require kept_proposals

    have_their_moves = proposals.all_changes(before.proposals, (id, was, now) => {
      is_edit = was is not none and now is not none
      is_edit or now?.moved_accounts == moves.read(id, list => Int(list.size))
    })

    kept_both = tx.keeps_rule("a proposal is saved and removed with its moves", have_their_moves)
    proved require kept_both

    // One with a later version would become open by itself, for inputs that it never saw.
    from_the_past = proposals.all_new_values(
      before.proposals,
      proposal => proposal.input_version,
      input_version => input_version <= before.input_version,
    )

    kept_past =
      tx.keeps_rule("a proposal is made from inputs that were already saved", from_the_past)
    proved require kept_past

    accepted_fairly = proposals.all_changes(before.proposals, (id, was, now) => {
      acceptance = now?.accepted else return true
      role == :director
        and was is some(shown)
        and before.status_of(id, today) is :open
        and acceptance.acknowledged == shown.report.warnings()
        and after.has_made_just_moves(before, id)
    })

    tx.guard_rule(
      "the director accepts a whole, open proposal, knowing its warnings",
      accepted_fairly,
    )

    // These look at every account, but only when a proposal is accepted.
    _ = proposals.all_changes(before.proposals, (_, _, now) => {
      if now is some(proposal) and proposal.accepted is not none {
        workloads = after.workloads()
        tx.guard_rule(
          "after a reshuffle, every owner is on the roster",
          workloads.all((owner, _) => representatives.has(owner)),
        )

        tx.guard_rule(
          "an accepted proposal reported each missed target and each pin that it overrode",
          after.has_reported_targets(proposal.report, workloads)
            and after.has_reported_pins(before, proposal.report),
        )

        tx.guard_rule(
          "an accepted proposal listed just the owners who were leaving",
          before.has_just_leavers(proposal.report),
        )
      }

      true
    })

    history_is_kept = proposals.all_old_rows(before.proposals, was => was.accepted is none)
    kept_history = tx.keeps_rule("an accepted proposal is kept as it is", history_is_kept)
    proved require kept_history

    tx.guard_rule(
      "at most 100 proposals are unaccepted",
      proposals.count_by(it => it.status, "unaccepted") <= max_unaccepted,
      message: "There are 100 unaccepted proposals. Delete one first.",
    )

    tx.guard_rule(
      "there are at most 50,000 pins",
      pins.size() <= max_pins,
      message: "There can be at most 50,000 pins.",
    )

    tx.guard_rule(
      "there are at most 50,000 accounts",
      accounts.size() <= max_accounts,
      message: "There can be at most 50,000 accounts.",
    )

    // Some of the rules above only hold because of what's already stored, so they're proved here,
    // along with the fact that it stays that way. See state/valid.stet.
    if not tx.skips_proof {
      proved require if before.is_valid() { after.follows_from(before) }
      proved require if before.is_valid() { deals_stay }
      prove every id: Text {
        if before.is_valid()
            and before.proposals.row(id) is some(shown)
            and shown.input_version == before.input_version {
          before.are_leavers(shown.report.leaving)
        }
      } by {
        a_current_proposal_names_the_leavers(before, id)
      }

      proved require every id: Text {
        if before.is_valid()
            and before.proposals.row(id)?.accepted is none
            and proposals.row(id)?.accepted is not none {
          after.has_accepted(before, id)
        }
      }
    }
  }
}
