// The changes of owner that a proposal makes.
import ./book { Account, Book, Id }
import ./planner { Owners }

// `account` is as it was when the proposal was made, so it has the old owner.
pub data Move { id: Text, account: Account, to: Id }

pub fn moves_to(owners: Owners, book: Book) -> List<Move> {
  claim every id, account in book {
    if owners.get(id) is some(to) and to != account.owner { result.has(Move { id, account, to }) }
  }

  claim every move in result {
    book.get(move.id) == move.account
      and owners.get(move.id) == move.to
      and move.to != move.account.owner
  }

  book.filter_map((id, account) => {
    if owners[id] == account.owner { none } else { Move { id, account, to: owners[id] } }
  })
}
