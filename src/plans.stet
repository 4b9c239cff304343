// What a proposal is saved from. Only this module can make a Plan, so a report can't be put with
// moves that it doesn't describe.
import ./changes { are_changes, ChangeList, changes_from }
import ./moves { Move, moves_to }
import ./planner { Earlier, Inputs, Owners }
import ./report { are_leavers, Report, report_on }

pub type Plan {
  pub readonly inputs: Inputs,
  pub readonly moves: List<Move>,
  pub readonly report: Report,
  pub readonly change_list: ChangeList?,  // for a revision
  pub readonly owners: ProofOnly<Owners>,
  pub readonly earlier: ProofOnly<Earlier?>,
}
  // Each move shows its account as it is, and `owners` is what making all of them leads to.
  claim every move in @moves {
    @inputs.book.get(move.id) == move.account
      and @owners.get(move.id) == move.to
      and move.to != move.account.owner
  }
  claim every id, account in @inputs.book {
    @owners.get(id) == account.owner or any move in @moves { move.id == id }
  }
  // Every owner is on the roster, and no family is divided.
  claim every id, _ in @inputs.book { @owners.get(id) is some(owner) and @inputs.roster.has(owner) }
  claim every id, account in @inputs.book {
    if account.parent is some(parent) { @owners.get(parent) == @owners.get(id) }
  }
  // A deal near closing only moves if its representative is leaving.
  claim every move in @moves {
    if move.account.is_closing(@inputs.today) { not @inputs.roster.has(move.account.owner) }
  }
  // The report is about those same owners.
  claim @report.describes_pins(@inputs, @owners)
  claim @report.describes_workloads(@inputs, @owners)
  claim are_leavers(@report.leaving, @inputs.book, @inputs.roster)
  // So are a revision's changes.
  claim @change_list?.revises == @earlier?.proposal
  claim if @earlier is some(earlier) and @change_list is some(list) {
    are_changes(list.changes, @inputs.book, earlier, @owners)
  }

// The roster can't be empty. With `earlier`, it's a revision.
pub fn Plan.new(take inputs: Inputs, earlier: Earlier? = none) -> Plan {
  claim identical(result.inputs, old inputs) and identical(result.earlier, earlier)

  owners = planner.propose(inputs, earlier)
  (moves, report) = (moves_to(owners, inputs.book), report_on(inputs, owners))
  change_list = earlier.map(one => changes_from(one, inputs, owners))
  Plan {
    inputs,
    moves,
    report,
    change_list,
    owners: proof_only(owners),
    earlier: proof_only(earlier),
  }
}
