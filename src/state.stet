// The stored data, and the queries on it. The rest of this module is in state/:
// - edits.stet has the methods that change accounts, pins and proposals.
// - rules.stet has the rules that every change has to pass.
// - staleness.stet says when a proposal is out of date.
// - valid.stet says what's proved of the stored data.
import time
import server/saved_state { Tx }
import server/store
import ./book { Account, Book, Id, max_accounts }
import ./changes { ChangeList }
import ./moves { Move }
import ./pins { max_pins, Pin }
import ./planner { Earlier, Inputs }
import ./plans { Plan }
import ./report { Report, Warnings }
import ./roster { Representative, Roster }

part state/edits, state/rules, state/staleness, state/valid

pub type Role = analyst | manager | director | representative

// `roster_id` is what accounts and rosters call a representative.
pub data User { name: Text, role: Role, roster_id: Id? = none }

// state/staleness.stet explains `input_version`, `acceptances_before` and `transfers_before`.
pub data Proposal {
  input_version: Int,
  made_by: Text,
  made_at: Moment,
  moved_accounts: Int,
  report: Report,
  accepted: Acceptance? = none,
  change_list: ChangeList? = none,  // if it revises another
  acceptances_before: Int? = none,
  transfers_before: Int = 0,
}

pub Proposal is store.Row { input_version as "revision" }

pub data Acceptance { by: Text, at: Moment, acknowledged: Warnings }

pub data ProposalIndexes { status: store.Index<Text> }

pub ProposalIndexes is store.Indexes<Text, Proposal> {
  fn add_keys(edit self, _id: Text, proposal: Proposal) {
    @status.add(if proposal.accepted is none { "unaccepted" } else { "accepted" })
  }
}

pub data AccountIndexes { owner: store.Index<Text>, parent: store.Index<Text> }

pub AccountIndexes is store.Indexes<Text, Account> {
  fn add_keys(edit self, _id: Text, account: Account) {
    @owner.add(account.owner)
    if account.parent is some(parent) { @parent.add(parent) }
  }
}

pub data PinIndexes { manager: store.Index<Text> }

pub PinIndexes is store.Indexes<(Text, Text), Id> {
  fn add_keys(edit self, key: (Text, Text), _representative: Id) { @manager.add(key.1) }
}

// One server holds one company's data.
pub type State {
  // By member id. The administrator has no row, and so no part in a reshuffle.
  pub users: store.Table<Text, User> = store.Table(),
  pub readonly accounts: store.Table<Text, Account, store.InMemory, AccountIndexes> = store.Table(),
  pub representatives: store.Table<Text, Representative> = store.Table(),  // the latest roster
  // By account and the manager's member id, so that one manager's pin never replaces another's.
  pub readonly pins: store.Table<(Text, Text), Id, store.InMemory, PinIndexes> = store.Table(),
  pub readonly proposals: store.Table<Text, Proposal, store.InMemory, ProposalIndexes> =
    store.Table(),
  pub readonly moves: store.Table<Text, List<Move>> = store.Table(),  // by proposal
  // Counts the changes to accounts, the roster and pins.
  input_version: Int = 0,
  // Counts the transfers that moved anything. Older releases didn't count theirs.
  transfers: Int = 0,
  // By account, the number of the last transfer that moved it. A row outlasts its account, which
  // may be uploaded again.
  last_transfers: store.Table<Text, Int> = store.Table(),
}

pub State is store.Tables { input_version as "revision" }

pub const database = saved_state.Database<State>.new()

// The administrator's role in server/members, where everyone else has 0.
pub const admin_role = 1

pub fn State.role_of(self, user_id: Str) -> Role? { @users.get(user_id)?.role }

pub fn State.name_of(self, user_id: Str) -> Text {
  @users.get(user_id)?.name else panic("only a user gets this far")
}

pub fn State.book(self) -> Book {
  claim every id: Text { result.get(id) == @accounts.row(id) }

  @accounts.all().to_map()
}

pub fn State.roster(self) -> Roster {
  claim every id: Text { result.get(id) == @representatives.row(id) }

  @representatives.all().to_map()
}

// In the order of their accounts.
pub fn State.all_pins(self) -> List<Pin> {
  claim @has_pins(result)

  @pins.all().to_list().map((((account, user_id), representative)) => {
    manager = @users.get(user_id) else panic("a pin is removed with its manager")
    Pin { account, representative, manager: manager.name }
  })
}

pub fn State.inputs(self, today: time.Date) -> Inputs {
  Inputs { book: @book(), roster: @roster(), pins: @all_pins(), today }
}

// Nobody is leaving until there's a roster.
fn State.is_leaving(self, id: Str) -> Bool {
  @representatives.size() > 0 and not @representatives.has(id)
}

pub fn State.must_stay(self, account: Account, today: time.Date) -> Bool {
  account.is_closing(today) and not @is_leaving(account.owner)
}
