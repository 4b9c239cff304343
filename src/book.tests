fn row(id: Id, owner: Id?, parent: Id? = none) -> Row {
  Row { id, name: "Acme", region: "west", workload: 1, owner, parent }
}

fn acme() -> Book {
  read_upload(Book(), [row("leaf", "ann", "mid"), row("top", "ann"), row("mid", "ann", "top")])
}

test "a family is named by its top parent, whatever order it's uploaded in" {
  expect top_parents(acme()) == Map.of_pairs([("leaf", "top"), ("mid", "top"), ("top", "top")])
}

test "an upload keeps an account's owner, and can't change it" {
  expect read_upload(acme(), [row("top", none)])["top"].owner == "ann"
  expect read_upload(acme(), [row("leaf", "bo")]) fails Refusal { reason: :owner_changed, .. }
  expect read_upload(acme(), [row("new", none)]) fails Refusal { reason: :owner_needed, .. }
}

test "an upload can't divide a family, or leave one without a top parent" {
  expect read_upload(acme(), [row("new", "bo", "mid")]) fails Refusal {
    reason: :family_divided,
    ..,
  }

  expect read_upload(acme(), [row("top", "ann", "new"), row("new", "bo")]) fails Refusal {
    reason: :family_divided,
    account: "top",
  }

  expect read_upload(acme(), [row("new", "ann", "nobody")]) fails Refusal {
    reason: :unknown_parent,
    account: "new",
  }

  expect read_upload(acme(), [row("top", "ann", each("top", "leaf"))]) fails Refusal {
    reason: :parent_loop,
    ..,
  }
}

test "an upload can't list an account twice" {
  expect read_upload(Book(), [row("a", "ann"), row("a", "bo")]) fails Refusal {
    reason: :listed_twice,
    ..,
  }
}

expect is_id("ann.lee@example.com") and not ["", "..", "a/b", "a b"].any(id => is_id(id))
