// What a proposal is saved from. Only this module can make a Plan, so a report can't be put with
// moves that it doesn't describe.
import ./moves { Move, moves_to }
import ./planner { Inputs, Owners }
import ./report { are_leavers, Report, report_on }

pub type Plan {
  pub readonly inputs: Inputs,
  pub readonly moves: List<Move>,
  pub readonly report: Report,
  pub readonly owners: ProofOnly<Owners>,
}
  // Each move shows its account as it is, and `owners` is what making all of them leads to.
  claim every move in @moves {
    @inputs.book.get(move.id) == move.account
      and @owners.get(move.id) == move.to
      and move.to != move.account.owner
  }
  claim every id, account in @inputs.book {
    @owners.get(id) == account.owner or any move in @moves { move.id == id }
  }
  // Every owner is on the roster, and no family is divided.
  claim every id, _ in @inputs.book { @owners.get(id) is some(owner) and @inputs.roster.has(owner) }
  claim every id, account in @inputs.book {
    if account.parent is some(parent) { @owners.get(parent) == @owners.get(id) }
  }
  // A deal near closing only moves if its representative is leaving.
  claim every move in @moves {
    if move.account.is_closing(@inputs.today) { not @inputs.roster.has(move.account.owner) }
  }
  // The report is about those same owners.
  claim @report.describes_pins(@inputs, @owners)
  claim @report.describes_workloads(@inputs, @owners)
  claim are_leavers(@report.leaving, @inputs.book, @inputs.roster)

// The roster can't be empty.
pub fn Plan.new(take inputs: Inputs) -> Plan {
  claim identical(result.inputs, old inputs)

  owners = planner.propose(inputs)
  (moves, report) = (moves_to(owners, inputs.book), report_on(inputs, owners))
  Plan { inputs, moves, report, owners: proof_only(owners) }
}
