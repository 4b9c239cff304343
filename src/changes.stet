// What a revision changes from the earlier proposal, and why. Like a report, it's worked out from
// the proposed owners.
import ./book { Book, Id }
import ./planner { Earlier, families_of, Inputs, Owners, Profile }
import ./roster { Roster }

// What a revision has that a new proposal doesn't.
pub data ChangeList { revises: Text, changes: List<Change> }

pub data Change {
  account: Text,
  name: Text,
  workload: Int,
  family: Text,  // the top parent
  owner: Id,     // the present one
  was: Id,       // the earlier owner
  now: Id,
  reason: Reason,
}

pub type Reason = deal | pin | family | roster | region | balance

// These are just the accounts whose proposed owner isn't their earlier owner, once each.
pub spec fn are_changes(changes: [Change], book: Book, earlier: Earlier, owners: Owners) -> Bool {
  changes.all_distinct(change => change.account)
    and (every id, account in book {
      owners.get(id) == (earlier.moved_to.get(id) else account.owner)
        or any change in changes { change.account == id }
    })
    and every change in changes {
      book.get(change.account) is some(account)
        and change.owner == account.owner
        and change.was == (earlier.moved_to.get(change.account) else account.owner)
        and change.now == owners.get(change.account)
        and change.now != change.was
    }
}

// The changes are in the order of the book.
pub fn changes_from(earlier: Earlier, inputs: Inputs, owners: Owners) -> ChangeList {
  claim result.revises == earlier.proposal
  claim are_changes(result.changes, inputs.book, earlier, owners)

  families = families_of(inputs)
  divided = divided_families(earlier, inputs.book, families.top_of)
  covered = Set.of(inputs.roster.values().flat_map(person => person.regions))
  var changes = List<Change>()
  for id, account in inputs.book {
    invariant changes.all_distinct(change => change.account)
    invariant every change in changes { not _rest.has(change.account) }

    (was, now) = (earlier.owner_of(id, account), owners[id])
    if was == now { continue }
    top = families.top_of[id]
    family = families.profiles[top]
    reason =
      reason_for(was, now, family, divided.has(top), inputs.roster, covered.has(family.region))
    changes.push(Change {
      account: id,
      name: account.name,
      workload: account.workload,
      family: top,
      owner: account.owner,
      was,
      now,
      reason,
    })
  }

  ChangeList { revises: earlier.proposal, changes }
}

// The top parents of the families whose accounts have different earlier owners.
fn divided_families(earlier: Earlier, book: Book, top_of: Map<Text, Text>) -> Set<Text> {
  var divided = Set<Text>()
  for id, account in book {
    top = top_of[id]
    if earlier.owner_of(id, account) != earlier.owner_of(top, book[top]) { divided.add(top) }
  }

  divided
}

fn reason_for(
  was: Str,
  now: Str,
  family: Profile,
  is_divided: Bool,
  roster: Roster,
  is_region_covered: Bool,
) -> Reason {
  if family.is_held { return :deal }
  if family.pinned_to.has(now) { return :pin }
  if is_divided { return :family }
  person = roster.get(was) else return :roster

  // A family in a region that nobody covers stays with its owner, unless they're leaving.
  is_allowed = if is_region_covered {
    person.regions.has(family.region)
  } else {
    was == family.owner or not roster.has(family.owner)
  }

  if is_allowed { :balance } else { :region }
}
