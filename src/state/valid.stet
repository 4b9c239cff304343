// What's proved of the stored data, starting from an empty store. None of this runs.
part of state

// No family is divided, and each proposal is a Plan, with all that its type claims.
spec fn State.is_valid(self) -> Bool {
  @is_undivided() and every id: Text {
    if @proposals.row(id) is not none { @has_plan(id) }
  }
}

pub proof fn new_state_is_valid() { claim State {}.is_valid() }

// `State.rules` has every route prove `follows_from`.
pub proof fn each_change_keeps_it_valid(before: State, after: State) {
  require before.is_valid(), after.follows_from(before)
  claim after.is_valid()
}

// `State.rules` has every route prove this too, which only holds because of what's already stored.
inline fn prove_fair_acceptances(before: State, after: State) {
  prove every id: Text {
    if before.is_valid()
        and before.proposals.row(id) is some(shown)
        and shown.input_version == before.input_version {
      before.are_leavers(shown.report.leaving)
    }
  } by {
    a_current_proposal_names_the_leavers(before, id)
  }

  proved require every id: Text {
    if before.is_valid()
        and before.proposals.row(id)?.accepted is none
        and after.proposals.row(id)?.accepted is not none {
      after.has_accepted(before, id)
    }
  }
}

spec fn State.follows_from(self, before: State) -> Bool {
  @is_undivided()
    and (@input_version > before.input_version
      or (@input_version == before.input_version and @has_inputs_of(before)))
    and every id: Text {
      @proposals.row(id) is none or @keeps_proposal(before, id) or @has_plan(id)
    }
}

// Each account's parent is stored, and has the same owner.
spec fn State.is_undivided(self) -> Bool {
  every id: Text {
    if @accounts.row(id) is some(account) and account.parent is some(parent) {
      @accounts.row(parent)?.owner == account.owner
    }
  }
}

spec fn State.has_plan(self, id: Text) -> Bool {
  opaque
  any plan: Plan { @is_plan_of(id, plan) }
}

// The proposal `id` has this plan's report, changes and moves. Unless it's out of date, the plan
// was made from what's stored now.
pub spec fn State.is_plan_of(self, id: Text, plan: Plan) -> Bool {
  @proposals.row(id) is some(proposal)
    and proposal.report == plan.report
    and proposal.change_list == plan.change_list
    and @moves.row(id) == plan.moves
    and (proposal.input_version < @input_version
      or (proposal.input_version == @input_version and @holds(plan.inputs)))
}

// These are the stored accounts, roster and pins.
spec fn State.holds(self, inputs: Inputs) -> Bool {
  (every id: Text { inputs.book.get(id) == @accounts.row(id) })
    and (every id: Text { inputs.roster.get(id) == @representatives.row(id) })
    and @has_pins(inputs.pins)
}

spec fn State.has_pins(self, pins: [Pin]) -> Bool {
  (every key: (Text, Text) {
    if @pins.row(key) is some(representative) {
      any pin in pins {
        pin.account == key.0 and pin.representative == representative
      }
    }
  })
    and every pin in pins {
      any key: (Text, Text) {
        key.0 == pin.account and @pins.row(key) == pin.representative
      }
    }
}

spec fn State.has_inputs_of(self, other: State) -> Bool {
  (every id: Text { @accounts.row(id) == other.accounts.row(id) })
    and (every id: Text { @representatives.row(id) == other.representatives.row(id) })
    and every key: (Text, Text) { @pins.row(key) == other.pins.row(key) }
}

spec fn State.keeps_proposal(self, before: State, id: Text) -> Bool {
  before.proposals.row(id) is some(was)
    and @proposals.row(id) is some(now)
    and now.report == was.report
    and now.change_list == was.change_list
    and now.input_version == was.input_version
    and @moves.row(id) == before.moves.row(id)
}

// The stored accounts are just those that the plan was made from, each with its proposed owner.
spec fn State.has_carried_out(self, plan: Plan) -> Bool {
  every id: Text {
    match plan.inputs.book.get(id) {
      some(account) => plan.owners.get(id) is some(owner)
        and @accounts.row(id) == Account { ..account, owner }
      none => @accounts.row(id) is none
    }
  }
}

// The proposal was up to date, was made after every earlier acceptance, named just the leavers, and
// had its warnings acknowledged. It has made just its moves, and left every account with someone on
// the roster.
spec fn State.has_accepted(self, before: State, id: Text) -> Bool {
  before.proposals.row(id) is some(shown)
    and shown.input_version == before.input_version
    and (if shown.acceptances_before is some(count) { before.acceptances() <= count })
    and @proposals.row(id)?.accepted is some(acceptance)
    and acceptance.acknowledged.pin_conflicts == shown.report.pin_conflicts.size
    and acceptance.acknowledged.unmet_targets == shown.report.unmet_targets.size
    and acceptance.acknowledged.leaving == shown.report.leaving.size
    and before.are_leavers(shown.report.leaving)
    and @has_only_moved(before, id)
    and @are_owners_on_roster()
}

// These are the owners who are missing from the roster, once each.
spec fn State.are_leavers(self, people: [Text]) -> Bool {
  people.all_distinct(person => person)
    and (every id: Text {
      if @accounts.row(id) is some(account) and @representatives.row(account.owner) is none {
        people.has(account.owner)
      }
    })
    and every person in people {
      @representatives.row(person) is none and any id: Text { @accounts.row(id)?.owner == person }
    }
}

pub proof fn a_current_proposal_names_the_leavers(state: State, id: Text) {
  claim if state.is_valid()
      and state.proposals.row(id) is some(proposal)
      and proposal.input_version == state.input_version {
    state.are_leavers(proposal.report.leaving)
  }
}

spec fn State.are_owners_on_roster(self) -> Bool {
  every id: Text {
    if @accounts.row(id) is some(account) { @representatives.row(account.owner) is not none }
  }
}

// Each of the proposal's moves has been made, on an account that was as it showed, and no other
// account has changed.
spec fn State.has_only_moved(self, before: State, proposal: Text) -> Bool {
  before.moves.row(proposal) is some(moves)
    and (every move in moves {
      before.accounts.row(move.id) == move.account
        and @accounts.row(move.id) == Account { ..move.account, owner: move.to }
    })
    and every id: Text {
      @accounts.row(id) == before.accounts.row(id) or any move in moves { move.id == id }
    }
}
