fn row(id: Id, owner: Id?, parent: Id? = none) -> Row {
  Row {
    id,
    name: "Acme",
    region: "west",
    workload: 1,
    owner,
    parent: parent.map(stated => some(stated)),
  }
}

fn acme() -> Book {
  read_upload(Book(), [row("leaf", "ann", "mid"), row("top", "ann"), row("mid", "ann", "top")])
}

test "a family is named by its top parent, whatever order it's uploaded in" {
  expect top_parents(acme()) == Map.of_pairs([("leaf", "top"), ("mid", "top"), ("top", "top")])
}

test "an upload keeps an account's owner, and can't change it" {
  expect read_upload(acme(), [row("top", none)])["top"].owner == "ann"
  expect read_upload(acme(), [row("leaf", "bo")]) fails Refusal { reason: :owner_changed, .. }
  expect read_upload(acme(), [row("new", none)]) fails Refusal { reason: :owner_needed, .. }
}

test "an upload can't divide a family, or leave one without a top parent" {
  expect read_upload(acme(), [row("new", "bo", "mid")]) fails Refusal {
    reason: :family_divided,
    ..,
  }

  expect read_upload(acme(), [row("top", "ann", "new"), row("new", "bo")]) fails Refusal {
    reason: :family_divided,
    account: "top",
  }

  expect read_upload(acme(), [row("new", "ann", "nobody")]) fails Refusal {
    reason: :unknown_parent,
    account: "new",
  }

  expect read_upload(acme(), [row("top", "ann", each("top", "leaf"))]) fails Refusal {
    reason: :parent_loop,
    ..,
  }
}

test "an upload can't list an account twice" {
  expect read_upload(Book(), [row("a", "ann"), row("a", "bo")]) fails Refusal {
    reason: :listed_twice,
    ..,
  }
}

expect is_id("ann.lee@example.com") and not ["", "..", "a/b", "a b"].any(id => is_id(id))

fn date(text: Str) -> time.Date { time.Date.read(text) else panic("that's not a date") }

fn is_closing(closes: time.Date?) -> Bool {
  account = Account { name: "Acme", region: "west", workload: 1, owner: "ann", deal_closes: closes }
  account.is_closing(date("2027-03-01"))
}

test "a deal is near closing from 30 days before its date, and while it's overdue" {
  expect is_closing(date(each("0001-01-01", "2027-02-28", "2027-03-01", "2027-03-31")))
  expect not is_closing(date("2027-04-01")) and not is_closing(date("9999-12-31"))
  expect not is_closing(none)
}

fn has_deal(account: Account) -> Bool { account.deal_closes is not none }

test "an acquired account takes its subsidiaries to its new parent's owner" {
  var book = acme()
  book["buyer"] = Account { ..book["top"], owner: "bo" }
  acquired = acquire(book, "mid", "buyer", has_deal)
  expect Set.of(acquired.keys()) == Set.of(["mid", "leaf"])
  expect acquired.all((_, account) => account.owner == "bo") and acquired["mid"].parent == "buyer"
  expect acquire(book, "mid", "leaf", has_deal) fails Refusal { reason: :parent_loop, .. }
  expect acquire(book, "mid", "nobody", has_deal) fails Refusal { reason: :unknown_parent, .. }

  book["leaf"].deal_closes = date("2027-03-01")
  expect acquire(book, "mid", "buyer", has_deal) fails Refusal {
    reason: :deal_closing,
    account: "leaf",
  }

  expect acquire(book, "leaf", "top", has_deal).size == 1  // It keeps its owner.
}

test "a transfer of any account takes just its family, unless a deal holds one of them" {
  var book = acme()
  book["other"] = Account { ..book["top"], deal_closes: date("2027-03-01") }
  id: Id = each("top", "mid", "leaf")
  expect transfer(book, id, "bo", has_deal)
    == Map.of_pairs(acme().map((member, account) => (member, Account { ..account, owner: "bo" })))

  holder: Text = each("top", "mid", "leaf")
  book[holder].deal_closes = date("2027-03-01")
  expect transfer(book, id, "bo", has_deal) fails Refusal { reason: :deal_closing, .. }
  expect transfer(book, id, "ann", has_deal).all((member, account) => account == book[member])
}
