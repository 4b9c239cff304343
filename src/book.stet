// The book of accounts: who owns each one, and how they form corporate families.
import time

part proofs/book

// Names an account or a representative, as the company's other systems do. It's safe in a path.
pub type Id = Text
  where is_id(it), "must be 1 to 64 letters, digits or . _ - @, and not begin with ."

pub type Name = Text where 1 <= it.size <= 200
pub type Region = Text where 1 <= it.size <= 64

// In whatever unit the company likes, such as points or hours a year.
pub type Workload = Int where 0 <= it <= 1_000_000

pub const max_accounts = 50_000

fn is_id(text: Str) -> Bool {
  1 <= text.size <= 64
    and not text.starts_with(".")
    and text.bytes.all(b => b.is_letter() or b.is_digit() or b is '.' | '_' | '-' | '@')
}

pub data Account {
  name: Name,
  region: Region,
  workload: Workload,
  owner: Id,
  parent: Id? = none,
  deal_closes: time.Date? = none,  // when the earliest open deal is expected to close
}

pub const closing_days = 30

// An overdue deal is still open, so it may close on any day.
pub fn Account.is_closing(self, today: time.Date) -> Bool {
  @deal_closes is some(date) and time.days_between(today, date) <= closing_days
}

pub type Book = Map<Text, Account>

pub table Reason   | status: u16 | message: Str {
  listed_twice     | 400         | "The upload has this account twice."
  owner_needed     | 400         | "A new account needs an owner."
  unknown_parent   | 409         | "This account's parent doesn't exist."
  parent_loop      | 409         | "This account would be its own subsidiary."
  family_divided   | 409         | "This account would have a different owner from its parent."
  owner_changed    | 409         | "An upload can't change an account's owner."
  deal_closing     | 409         | "This account has a deal near closing, so it stays with its owner."
  has_subsidiaries | 409         | "This account has subsidiaries."
}

// Why a change to the book can't be made, and the account that's at fault.
pub data Refusal { reason: Reason, account: Text }

// Each account's parent exists, and has the same owner.
pub spec fn is_undivided(book: Book) -> Bool {
  every _, account in book {
    if account.parent is some(parent) { book.get(parent)?.owner == account.owner }
  }
}

// Whether following parents from `id` ends at `top`, having met at most `limit` accounts.
pub spec fn climbs_to(book: Book, id: Text, top: Text, limit: Int) -> Bool {
  if limit <= 0 { return false }
  account = book.get(id) else return false
  if account.parent is some(parent) { climbs_to(book, parent, top, limit - 1) } else { id == top }
}

pub spec data Limit { count: Int }

pub spec fn has_top(book: Book, id: Text, top: Text) -> Bool {
  opaque
  any limit: Limit { climbs_to(book, id, top, limit.count) }
}

pub spec fn are_related(book: Book, a: Text, b: Text) -> Bool {
  any top: Text { has_top(book, a, top) and has_top(book, b, top) }
}

// No account's parent is missing, and there's no loop of parents.
pub spec fn all_have_tops(book: Book) -> Bool {
  every id, _ in book {
    any top: Text { has_top(book, id, top) }
  }
}

// `tops` has the top parent of each account, and of nothing else. The rest follows from that.
pub spec fn names_families(book: Book, tops: Map<Text, Text>) -> Bool {
  (every id, _ in book { tops.has(id) })
    and (every id, top in tops { book.has(id) and has_top(book, id, top) })
    and (every _, top in tops { book.has(top) and tops.get(top) == top })
    and (every id, account in book {
      if account.parent is some(parent) { tops.get(parent) == tops.get(id) }
    })
    and (not is_undivided(book)
      or every id, top in tops { book.get(id)?.owner == book.get(top)?.owner })
}

// Returns the id of each account's top parent, which names its family. An account that has no
// parent is its own.
pub fn top_parents(book: Book) -> Map<Text, Text> {
  claim if all_have_tops(book) { succeeds }
  claim if succeeds { names_families(book, result) }

  var tops = Map<Text, Text>()
  for id, _ in book {
    invariant every known, top in tops { book.has(known) and has_top(book, known, top) }
    invariant every done, _ in book { _rest.has(done) or tops.has(done) }

    // Stop at an account whose top is known, so that a long chain is only climbed once.
    spec earlier = tops
    var climbed = Set<Text>(), at: Text = id
    while not tops.has(at) {
      invariant every known, top in tops { book.has(known) and has_top(book, known, top) }
      invariant every done, _ in earlier { tops.has(done) }
      invariant book.has(at) and (at == id or climbed.has(id))
      invariant every member in climbed { book.has(member) and shares_top(book, member, at) }
      invariant tops.has(at) or every member in climbed { is_below(book, member, at) }

      if climbed.has(at) {
        proof a_loop_has_no_top(book, at)
        fail Refusal { reason: :parent_loop, account: at }
      }

      climbed.add(at)
      proof one_level(book, at)
      match book[at].parent {
        none => tops[at] = at
        some(parent) if book.has(parent) => at = parent
        some(_) => fail Refusal { reason: :unknown_parent, account: at }
      }
    }

    top = tops[at]
    for member in climbed {
      invariant every done, _ in earlier { tops.has(done) }
      invariant tops.has(id) or _rest.has(id)

      tops[member] = top
    }

    prove tops.has(id)
  }

  proof tops_name_families(book, tops)
  tops
}

// Fails unless every family has a top parent, and one owner.
pub fn check_families(book: Book) {
  claim succeeds == (all_have_tops(book) and is_undivided(book))

  _ = top_parents(book)
  for id, account in book {
    if account.parent is some(parent) and book[parent].owner != account.owner {
      fail Refusal { reason: :family_divided, account: id }
    }
  }
}

// The account `id`, once the accounts in `changed` have been saved over those in `book`.
pub spec fn saved_over(book: Book, changed: Book, id: Text) -> Account? {
  changed.get(id) else book.get(id)
}

pub spec fn leaves_undivided(book: Book, changed: Book) -> Bool {
  every id: Text {
    if saved_over(book, changed, id) is some(account) and account.parent is some(parent) {
      saved_over(book, changed, parent)?.owner == account.owner
    }
  }
}

// One account in an upload. `parent` and `deal_closes` are none if they're left out, and
// `some(none)` if they're null.
pub data Row {
  id: Id,
  name: Name,
  region: Region,
  workload: Workload,
  owner: Id? = none,
  parent: Id?? = none,
  deal_closes: time.Date?? = none,
}

// Whether the account has the parent and the deal that the row states, and otherwise those that it
// had before.
spec fn Row.is_followed(self, was: Account?, now: Account) -> Bool {
  (if @parent is some(stated) { now.parent == stated } else { now.parent == was?.parent })
    and if @deal_closes is some(stated) {
      now.deal_closes == stated
    } else {
      now.deal_closes == was?.deal_closes
    }
}

// Returns the accounts to save for an upload, whose rows may be in any order.
pub fn read_upload(take book: Book, rows: [Row]) -> Book {
  claim if succeeds { leaves_undivided(old book, result) }
  claim if succeeds {
    every id, account in result {
      if (old book).get(id) is some(was) { account.owner == was.owner }
    }
  }

  // It saves just the accounts that are listed, and changes no parent or deal unless it's stated.
  claim if succeeds {
    (every id, _ in result {
      any row in rows { row.id == id }
    })
      and every row in rows {
        result.get(row.id) is some(account) and row.is_followed((old book).get(row.id), account)
      }
  }

  var uploaded = Book()
  for row in rows {
    Row { id, name, region, workload, .. } = row
    if uploaded.has(id) { fail Refusal { reason: :listed_twice, account: id } }
    owner = book.get(id)?.owner
      else row.owner
      else fail Refusal { reason: :owner_needed, account: id }
    if row.owner is some(stated) and stated != owner {
      fail Refusal { reason: :owner_changed, account: id }
    }

    parent = row.parent else book.get(id)?.parent
    deal_closes = row.deal_closes else book.get(id)?.deal_closes
    uploaded[id] = Account { name, region, workload, owner, parent, deal_closes }
  }

  for id, account in uploaded { book[id] = account }
  prove every id: Text { book.get(id) == saved_over(old book, uploaded, id) }
  check_families(book)
  uploaded
}

// Returns the accounts to save when `parent` acquires the account `id`, which goes to its new
// parent's owner along with its own subsidiaries. `must_stay` says if a deal holds an account.
pub fn acquire(take book: Book, id: Id, parent: Id, must_stay: fn(Account) -> Bool) -> Book {
  require book.has(id)
  claim if succeeds { result.get(id)?.parent == parent }
  claim if succeeds {
    every _, account in result { account.owner == (old book).get(parent)?.owner }
  }

  // Any other account that it returns keeps its parent, which is acquired too.
  claim if succeeds {
    every member, account in result {
      member == id
        or (account.parent is some(above)
          and account.parent == (old book).get(member)?.parent
          and result.has(above))
    }
  }

  claim if succeeds and is_undivided(old book) { leaves_undivided(old book, result) }
  claim if succeeds {
    every member, account in result {
      (old book).get(member) is some(was) and (account.owner == was.owner or not must_stay(was))
    }
  }

  owner = book.get(parent)?.owner else fail Refusal { reason: :unknown_parent, account: id }
  book[id].parent = none
  tops = top_parents(book)
  if tops[parent] == id { fail Refusal { reason: :parent_loop, account: id } }

  var acquired = hand_over(book, tops, id, owner, must_stay)
  prove every member: Text { acquired.has(member) == (tops.get(member) == id) }
  prove every member, account in acquired { account == Account { ..book[member], owner } }
  prove every member, _ in acquired { member == id or book[member].parent is not none } by {
    only_a_top_has_no_parent(book, member, id)
  }

  acquired[id].parent = parent
  acquired
}

// Returns the accounts to save when the account `id` is transferred to `owner`. A family is never
// divided, so that's all of its family. `must_stay` says if a deal holds an account.
pub fn transfer(book: Book, id: Id, owner: Id, must_stay: fn(Account) -> Bool) -> Book {
  require book.has(id)

  // It returns just the account's family, each with that owner and otherwise as it was.
  claim if succeeds {
    result.has(id)
      and every member, _ in book { result.has(member) == are_related(book, member, id) }
  }

  claim if succeeds {
    every member, account in result {
      book.get(member) is some(was) and account == Account { ..was, owner }
    }
  }

  claim if succeeds and is_undivided(book) { leaves_undivided(book, result) }

  // It's refused just when it would take an account that has to stay.
  claim if all_have_tops(book) {
    fails == any member, account in book {
      are_related(book, member, id) and account.owner != owner and must_stay(account)
    }
  }

  claim if succeeds {
    every member, _ in result {
      book.get(member) is some(was) and (was.owner == owner or not must_stay(was))
    }
  }

  tops = top_parents(book)
  prove every member, _ in book { are_related(book, member, id) == (tops[member] == tops[id]) } by {
    related_by_tops(book, tops, member, id)
  }

  hand_over(book, tops, tops[id], owner, must_stay)
}

// Returns the accounts whose top parent is `top`, each with its new owner. It fails if that would
// take one that has to stay.
fn hand_over(
  book: Book,
  tops: Map<Text, Text>,
  top: Str,
  owner: Id,
  must_stay: fn(Account) -> Bool,
) -> Book {
  claim fails == any member, account in book {
    tops.get(member) == top and account.owner != owner and must_stay(account)
  }

  claim if succeeds {
    every member, _ in book { result.has(member) == (tops.get(member) == top) }
  }

  claim if succeeds {
    every member, account in result {
      book.get(member) is some(was)
        and account == Account { ..was, owner }
        and (was.owner == owner or not must_stay(was))
    }
  }

  var family = Book()
  for member, account in book {
    invariant every done, _ in book {
      _rest.has(done) or family.has(done) == (tops.get(done) == top)
    }

    invariant every done, moved in family {
      tops.get(done) == top
        and book.get(done) is some(was)
        and moved == Account { ..was, owner }
        and (was.owner == owner or not must_stay(was))
    }

    if tops[member] != top { continue }
    if account.owner != owner and must_stay(account) {
      fail Refusal { reason: :deal_closing, account: member }
    }

    family[member] = Account { ..account, owner }
  }

  family
}
