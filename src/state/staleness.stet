// How it's known that a proposal is out of date, and which of its moves a transfer has overridden.
//
// The State keeps three counts, and a proposal is saved with a stamp for each:
// - `input_version` counts the changes to accounts, the roster and pins. A proposal is stale once
//   the State's is higher than its own.
// - `acceptances_before` is how many proposals had been accepted when it was made. Once there are
//   more, it's superseded, and can be neither accepted nor revised. The input version can't show
//   that, since an acceptance may change no account or pin.
// - `transfers_before` is how many transfers there had been. A revision leaves out its move of any
//   account that a later transfer has moved.
//
// A plan is worked out before the change that saves it, and other changes may come between. So the
// last two stamps are read along with its inputs, as `Counts`, and the first is settled as it's
// saved, by `input_version_for`.
part of state

// ---- Keeping count

// This runs at the end of every change, so no route has to.
fn State.count_change(edit self, before: State) {
  if not @has_changed_inputs(before) { return }
  @input_version += 1
  if @has_just_transferred(before) { @record_transfer(before) }
}

fn State.has_changed_inputs(self, before: State) -> Bool {
  claim if @accounts.has_same_origin(before.accounts)
      and @representatives.has_same_origin(before.representatives)
      and @pins.has_same_origin(before.pins) {
    result or @has_inputs_of(before)
  }

  not (is_unchanged(before.accounts, @accounts)
    and is_unchanged(before.representatives, @representatives)
    and is_unchanged(before.pins, @pins))
}

// Gives the next number to a transfer, and to each account that it moved.
fn State.record_transfer(edit self, before: State) {
  var moved = List<Text>()
  _ = @accounts.all_changes(before.accounts, (id, _, _) => {
    moved.push(id)
    true
  })

  @transfers += 1
  for id in moved { @last_transfers.put(id, @transfers) }
}

fn State.acceptances(self) -> Int { @proposals.count_by(it => it.status, "accepted") }

// ---- Stamping a proposal

// How many acceptances and transfers there have been.
pub data Counts { acceptances: Int, transfers: Int }

pub fn State.counts(self) -> Counts {
  Counts { acceptances: @acceptances(), transfers: @transfers }
}

// The input version to save a plan with, where `before` was read along with its inputs. If those
// have changed since, any version from the past will do to make it stale from the start.
//
// This compares the inputs themselves, and not a version that was read with them, so that a proof
// can rely on it. Transfers there and back leave the inputs as they were, but not the earlier
// owners, so it compares that count too.
fn State.input_version_for(self, plan: Plan, before: Counts) -> Int {
  is_current = plan.inputs == @inputs(plan.inputs.today) and before.transfers == @transfers
  past_version = @input_version - 1
  if is_current { @input_version } else { past_version }
}

// ---- Reading the stamps

pub type Status = open | stale | accepted

// A proposal goes stale when its inputs change, when another is accepted, or when a deal that it
// would move comes near closing.
pub fn State.status_of(self, id: Str, today: time.Date) -> Status {
  claim (result is :accepted) == (@proposals.row(id)?.accepted is not none)
  claim (result is :open)
    == (@proposals.row(id) is some(proposal)
      and proposal.accepted is none
      and proposal.input_version == @input_version
      and not @has_accepted_since(proposal)
      and @moves.row(id) is some(moves)
      and every move in moves { not @must_stay(move.account, today) })

  (is_accepted, is_current) = @proposals.read(id, found => {
    (
      found.accepted is not none,
      found.input_version == @input_version and not @has_accepted_since(found),
    )
  }) else panic("there's no such proposal")

  if is_accepted { return :accepted }
  if not is_current { return :stale }

  moves_a_deal = @moves.read(id, moves => moves.any(move => @must_stay(move.account, today)))
    else panic("every proposal has its moves")
  if moves_a_deal { :stale } else { :open }
}

// Whether any proposal has been accepted since this one was made.
pub fn State.has_accepted_since(self, proposal: Proposal) -> Bool {
  count = proposal.acceptances_before else return @has_accepted_since_unstamped(proposal)
  @acceptances() > count
}

// Older releases didn't save `acceptances_before`, so this goes by input versions. An acceptance
// raises the State's if it moves anything, which leaves times as the last resort.
fn State.has_accepted_since_unstamped(self, proposal: Proposal) -> Bool {
  for row in @proposals.all_with_key(it => it.status, "accepted") {
    other = row.value()
    if other.input_version > proposal.input_version { return true }
    is_later =
      other.moved_accounts > 0 or (other.accepted is some(it) and it.at >= proposal.made_at)
    if other.input_version == proposal.input_version and is_later { return true }
  }

  false
}

// Whether a transfer has moved the account since the proposal `id` was made.
spec fn State.is_transferred_since(self, account: Text, id: Text) -> Bool {
  @last_transfers.row(account) is some(number)
    and @proposals.row(id) is some(proposal)
    and number > proposal.transfers_before
}

// The proposal `id`, as a revision needs it. A later transfer overrides its move of an account.
pub fn State.as_earlier(self, id: Str) -> Earlier {
  claim result.proposal == id
  claim @moves.row(id) is some(moves)
    and (every move in moves {
      result.moved_to.has(move.id) or @is_transferred_since(move.id, id)
    })
    and every account, to in result.moved_to {
      not @is_transferred_since(account, id)
        and any move in moves { move.id == account and move.to == to }
    }

  seen = @proposals.read(id, proposal => proposal.transfers_before)
    else panic("there's no such proposal")
  var moved_to = @moves.read(id, moves => Map.of(moves, move => (move.id, move.to)))
    else panic("every proposal has its moves")
  moved_to.retain((account, _) => not (@last_transfers.get(account) is some(last) and last > seen))
  Earlier { proposal: id, moved_to }
}
