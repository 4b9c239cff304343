// The changes of owner that a proposal makes, and what they mean for each representative.
import ./book { Account, Book, Id }
import ./planner { Owners }

// `account` is as it was when the proposal was made, so it has the old owner.
pub data Move { id: Text, account: Account, to: Id }

pub fn moves_to(owners: Owners, book: Book) -> List<Move> {
  claim every id, account in book {
    if owners.get(id) is some(to) and to != account.owner { result.has(Move { id, account, to }) }
  }

  claim every move in result {
    book.get(move.id) == move.account
      and owners.get(move.id) == move.to
      and move.to != move.account.owner
  }

  book.filter_map((id, account) => {
    if owners[id] == account.owner { none } else { Move { id, account, to: owners[id] } }
  })
}

pub data Handover { hands_over: List<Move> = [], takes_on: List<Move> = [] }

// Returns a handover for everyone on the roster, even an empty one, and for each leaver.
pub fn handovers_for(roster: [Text], moves: [Move]) -> Map<Text, Handover> {
  claim every person in roster { result.has(person) }
  claim every move in moves { result.has(move.account.owner) and result.has(move.to) }
  claim every person, handover in result {
    handover.hands_over == moves.filter(move => move.account.owner == person)
      and handover.takes_on == moves.filter(move => move.to == person)
  }

  var handovers = Map<Text, Handover>()
  for person in roster { handovers[person] = Handover {} }
  for move in moves {
    handovers.get_or_insert(move.account.owner, Handover {}).hands_over.push(move)
    handovers.get_or_insert(move.to, Handover {}).takes_on.push(move)
  }

  handovers
}
