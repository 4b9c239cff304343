// The only ways in which another module can edit accounts, pins and proposals. The proofs about
// every route rest on these methods and their claims.
part of state

// ---- Accounts

pub fn State.save_accounts(edit self, changed: Book) {
  claim every id: Text {
    @accounts.row(id) == (changed.get(id) else (old self).accounts.row(id))
  }

  claim @accounts.has_same_origin((old self).accounts)

  for id, account in changed { @accounts.put(id, account) }
}

// Makes the account `id` a subsidiary of `parent`. Returns the accounts that were acquired, or
// fails with a Refusal.
pub fn State.acquire(edit self, id: Id, parent: Id, today: time.Date) -> Book {
  acquired = book.acquire(@book(), id, parent, account => @must_stay(account, today))
  @save_accounts(acquired)
  acquired
}

// Gives the family of the account `id` to `owner`. Returns its accounts, or fails with a Refusal.
pub fn State.transfer(edit self, id: Id, owner: Id, today: time.Date) -> Book {
  family = book.transfer(@book(), id, owner, account => @must_stay(account, today))
  @save_accounts(family)
  family
}

// Its pins go with it.
pub fn State.remove_account(edit self, id: Str) {
  @accounts.remove(id)
  @remove_pins(@pins.keys_in(:under(id)))
}

// ---- Pins

// `manager` is a member id. This replaces any pin of theirs on the account.
pub fn State.set_pin(edit self, account: Str, manager: Str, representative: Id) {
  @pins.put((account, manager), representative)
}

// This doesn't use the table's `remove_range`, after which a proof can't tell whether the input
// version has gone up.
pub fn State.remove_pins(edit self, keys: [(Text, Text)]) {
  claim every key: (Text, Text) {
    @pins.row(key) == if keys.has(key) { none } else { (old self).pins.row(key) }
  }

  claim @pins.has_same_origin((old self).pins)

  for key in keys { @pins.remove(key) }
}

// ---- Proposals

// `before` was read along with the plan's inputs. If those have changed, it's stale from the start.
pub fn State.add_proposal(
  edit self,
  id: Str,
  plan: Plan,
  before: Counts,
  made_by: Str,
  made_at: Moment,
) {
  claim @has_plan(id)

  input_version = @input_version_for(plan, before)
  @moves.insert(id, plan.moves)
  @proposals.insert(id, Proposal {
    input_version,
    made_by,
    made_at,
    moved_accounts: plan.moves.size,
    report: plan.report,
    change_list: plan.change_list,
    acceptances_before: before.acceptances,
    transfers_before: before.transfers,
  })

  prove @is_plan_of(id, plan)
}

pub fn State.discard_proposal(edit self, id: Str) {
  @proposals.remove(id)
  @moves.remove(id)
}

pub fn State.accept_proposal(edit self, id: Str, acceptance: Acceptance) {
  @make_moves(id)

  // The pins were for this reshuffle, and would otherwise bind next year's.
  @remove_pins(@pins.keys_in(:all))
  _ = @proposals.update(id, proposal => { proposal.accepted = acceptance })
}

// Gives each account that the proposal moves to its new owner.
fn State.make_moves(edit self, id: Str) {
  claim every plan: Plan {
    if (old self).is_plan_of(id, plan) and (old self).holds(plan.inputs) { @has_carried_out(plan) }
  }

  claim if (old self).is_valid() and @proposals.row(id)?.input_version == @input_version {
    @is_undivided() and @are_owners_on_roster() and @has_only_moved(old self, id)
  }

  claim @accounts.has_same_origin((old self).accounts)

  moves = @moves.get(id) else panic("every proposal has its moves")
  for index, move in moves {
    invariant every key: Text {
      if any done in moves[..index] { done.id == key } {
        any done in moves {
          done.id == key and @accounts.row(key) == Account { ..done.account, owner: done.to }
        }
      } else {
        @accounts.row(key) == (old self).accounts.row(key)
      }
    }

    @accounts.put(move.id, Account { ..move.account, owner: move.to })
  }
}
