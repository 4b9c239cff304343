// Lemmas about climbing from an account to its top parent.
part of book

spec fn shares_top(book: Book, a: Text, b: Text) -> Bool {
  every top: Text { has_top(book, a, top) == has_top(book, b, top) }
}

// Any climb from `lower` to a top is longer than the one from `upper`.
spec fn is_below(book: Book, lower: Text, upper: Text) -> Bool {
  every top: Text {
    every limit: Limit {
      if climbs_to(book, lower, top, limit.count) { climbs_to(book, upper, top, limit.count - 1) }
    }
  }
}

proof fn witness(book: Book, id: Text, top: Text, limit: Limit) {
  claim if climbs_to(book, id, top, limit.count) { has_top(book, id, top) }
}

proof fn with_more_room(book: Book, id: Text, top: Text, limit: Int) {
  claim if climbs_to(book, id, top, limit - 1) { climbs_to(book, id, top, limit) }

  if limit > 0 and book.get(id)?.parent is some(parent) {
    with_more_room(book, parent, top, limit - 1)
  }
}

proof fn one_level(book: Book, id: Text) {
  require book.has(id)
  claim if book[id].parent is none { has_top(book, id, id) }
  claim if book[id].parent is some(parent) {
    shares_top(book, id, parent)
      and is_below(book, id, parent)
      and (every lower: Text {
        if is_below(book, lower, id) { is_below(book, lower, parent) }
      })
      and (book.has(parent) or every top: Text { not has_top(book, id, top) })
  }

  witness(book, id, id, Limit { count: 1 })
  if book[id].parent is some(parent) {
    prove every top: Text { has_top(book, id, top) == has_top(book, parent, top) } by {
      prove every limit: Limit {
        if climbs_to(book, id, top, limit.count) { has_top(book, parent, top) }
      } by {
        witness(book, parent, top, Limit { count: limit.count - 1 })
      }

      prove every limit: Limit {
        if climbs_to(book, parent, top, limit.count) { has_top(book, id, top) }
      } by {
        witness(book, id, top, Limit { count: limit.count + 1 })
      }
    }

    prove every top: Text {
      every limit: Limit {
        if climbs_to(book, id, top, limit.count - 1) {
          climbs_to(book, parent, top, limit.count - 1)
        }
      }
    } by {
      with_more_room(book, parent, top, limit.count - 1)
    }
  }
}

proof fn no_climb_ends(book: Book, id: Text, top: Text, limit: Limit) {
  require is_below(book, id, id)
  claim not climbs_to(book, id, top, limit.count)
  decreases max(limit.count, 0)

  if limit.count > 0 {
    no_climb_ends(book, id, top, Limit { count: limit.count - 1 })
  }
}

proof fn a_loop_has_no_top(book: Book, id: Text) {
  require is_below(book, id, id)
  claim every top: Text { not has_top(book, id, top) } by {
    prove every limit: Limit { not climbs_to(book, id, top, limit.count) } by {
      no_climb_ends(book, id, top, limit)
    }
  }
}

proof fn what_a_climb_shows(book: Book, id: Text, top: Text, limit: Int) {
  require climbs_to(book, id, top, limit)
  claim book.get(top) is some(account) and account.parent is none
  claim if is_undivided(book) { book.get(id)?.owner == book.get(top)?.owner }
  decreases max(limit, 0)

  if book.get(id)?.parent is some(parent) { what_a_climb_shows(book, parent, top, limit - 1) }
}

proof fn climbs_agree(book: Book, id: Text, a: Text, a_limit: Int, b: Text, b_limit: Int) {
  require climbs_to(book, id, a, a_limit), climbs_to(book, id, b, b_limit)
  claim a == b
  decreases max(a_limit, 0)

  if book.get(id)?.parent is some(parent) {
    climbs_agree(book, parent, a, a_limit - 1, b, b_limit - 1)
  }
}

proof fn has_one_top(book: Book, id: Text, a: Text, b: Text) {
  require has_top(book, id, a)
  claim if has_top(book, id, b) { a == b }

  prove every first: Limit {
    every second: Limit {
      if climbs_to(book, id, a, first.count) and climbs_to(book, id, b, second.count) { a == b }
    }
  } by {
    climbs_agree(book, id, a, first.count, b, second.count)
  }
}

proof fn only_a_top_has_no_parent(book: Book, id: Text, top: Text) {
  require book.has(id), has_top(book, id, top)
  claim id == top or book[id].parent is not none
}

proof fn what_a_top_is(book: Book, id: Text, top: Text) {
  require has_top(book, id, top)
  claim book.get(top) is some(account) and account.parent is none
  claim if is_undivided(book) { book.get(id)?.owner == book.get(top)?.owner }

  prove every limit: Limit {
    if climbs_to(book, id, top, limit.count) {
      book.get(top) is some(account)
        and account.parent is none
        and (not is_undivided(book) or book.get(id)?.owner == book.get(top)?.owner)
    }
  } by {
    what_a_climb_shows(book, id, top, limit.count)
  }
}

proof fn tops_name_families(book: Book, tops: Map<Text, Text>) {
  require every id, _ in book { tops.has(id) }
  require every id, top in tops { book.has(id) and has_top(book, id, top) }
  claim names_families(book, tops)

  prove every id, top in tops {
    book.has(top)
      and tops.get(top) == top
      and (not is_undivided(book) or book.get(id)?.owner == book.get(top)?.owner)
  } by {
    what_a_top_is(book, id, top)
  }

  prove every id, account in book {
    if account.parent is some(parent) { tops.get(parent) == tops.get(id) }
  } by {
    if account.parent is some(above) { has_one_top(book, above, tops[above], tops[id]) }
  }
}

pub proof fn related_by_tops(book: Book, tops: Map<Text, Text>, a: Text, b: Text) {
  require names_families(book, tops), tops.has(a), tops.has(b)
  claim are_related(book, a, b) == (tops[a] == tops[b])

  prove every top: Text {
    if has_top(book, a, top) and has_top(book, b, top) { tops[a] == tops[b] }
  } by {
    has_one_top(book, a, tops[a], top)
    has_one_top(book, b, tops[b], top)
  }
}
