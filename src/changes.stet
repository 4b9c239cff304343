// What a revision changes from the earlier proposal, and why. Like a report, it's worked out from
// the proposed owners.
import ./book { Book, Id }
import ./planner { Earlier, Families, families_of, Inputs, Owners }
import ./regions { RegionRules }
import ./roster { Roster }

// What a revision has that a new proposal doesn't.
pub data ChangeList { revises: Text, changes: List<Change> }

pub data Change {
  account: Text,
  name: Text,
  workload: Int,
  family: Text,  // the top parent
  owner: Id,     // the present one
  was: Id,       // the earlier owner
  now: Id,
  reason: Reason,
}

pub type Reason = deal | pin | family | roster | region | balance

// These are just the accounts whose proposed owner isn't their earlier owner, once each.
pub spec fn are_changes(changes: [Change], book: Book, earlier: Earlier, owners: Owners) -> Bool {
  changes.all_distinct(change => change.account)
    and (every id, account in book {
      owners.get(id) == (earlier.moved_to.get(id) else account.owner)
        or any change in changes { change.account == id }
    })
    and every change in changes {
      book.get(change.account) is some(account)
        and change.owner == account.owner
        and change.was == (earlier.moved_to.get(change.account) else account.owner)
        and change.now == owners.get(change.account)
        and change.now != change.was
    }
}

// The changes are in the order of the book.
pub fn changes_from(earlier: Earlier, inputs: Inputs, owners: Owners) -> ChangeList {
  claim result.revises == earlier.proposal
  claim are_changes(result.changes, inputs.book, earlier, owners)

  explainer = Explainer(earlier, inputs)
  var changes = List<Change>()
  for id, account in inputs.book {
    invariant changes.all_distinct(change => change.account)
    invariant every change in changes { not _rest.has(change.account) }

    (was, now) = (earlier.owner_of(id, account), owners[id])
    if was == now { continue }
    top = explainer.families.top_of[id]
    changes.push(Change {
      account: id,
      name: account.name,
      workload: account.workload,
      family: top,
      owner: account.owner,
      was,
      now,
      reason: explainer.reason_for(top, was, now),
    })
  }

  ChangeList { revises: earlier.proposal, changes }
}

// All that the reason for a change depends on.
type Explainer {
  roster: read Roster,
  region_rules: RegionRules,
  families: Families,
  divided: Set<Text>,  // the top parents of families whose accounts have different earlier owners
}

fn Explainer.new(earlier: Earlier, inputs: Inputs) -> Explainer {
  families = families_of(inputs)
  var divided = Set<Text>()
  for id, account in inputs.book {
    top = families.top_of[id]
    if earlier.owner_of(id, account) != earlier.owner_of(top, inputs.book[top]) { divided.add(top) }
  }

  Explainer { roster: inputs.roster, region_rules: RegionRules(inputs.roster), families, divided }
}

// Why an account in the family of `top` goes to `now`, when its earlier owner is `was`.
fn Explainer.reason_for(self, top: Str, was: Str, now: Str) -> Reason {
  family = @families.profiles[top]
  if family.is_held { return :deal }
  if family.pinned_to.has(now) { return :pin }
  if @divided.has(top) { return :family }
  if not @roster.has(was) { return :roster }
  if @region_rules.allow_unpinned(family, was) { :balance } else { :region }
}
