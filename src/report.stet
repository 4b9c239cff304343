// What a proposal tells the director. It's worked out from the proposed owners, and takes nothing
// on trust from the search that found them.
import json { Json }
import ./book { are_related, Book, has_top, related_by_tops }
import ./pins { Pin }
import ./planner { families_of, Inputs, Owners, Profile }
import ./regions { RegionRules }
import ./roster { Representative, Roster }

pub data Report {
  pin_conflicts: List<PinConflict>,
  unmet_targets: List<Load>,
  outside_region: List<Text>,  // top parents whose proposed owner doesn't cover their region
  leaving: List<Text>,
  workloads: List<Load>,
}

// How many of each kind of warning a report has. The director states these to accept it.
pub data Warnings { pin_conflicts: Int = 0, unmet_targets: Int = 0, leaving: Int = 0 }
pub Warnings is Json

pub fn Report.warnings(self) -> Warnings {
  Warnings {
    pin_conflicts: @pin_conflicts.size,
    unmet_targets: @unmet_targets.size,
    leaving: @leaving.size,
  }
}

pub fn report_on(inputs: Inputs, owners: Owners) -> Report {
  claim result.describes_pins(inputs, owners)
  claim result.describes_workloads(inputs, owners)
  claim are_leavers(result.leaving, inputs.book, inputs.roster)

  workloads = loads(inputs.book, inputs.roster, owners)
  Report {
    pin_conflicts: pin_conflicts(inputs, owners),
    unmet_targets: workloads.filter(load => not load.is_met),
    outside_region: outside_region(inputs, owners),
    leaving: leavers(inputs.book, inputs.roster),
    workloads,
  }
}

// ---- Leavers

// These are the owners who are missing from the roster, once each, and nobody else.
pub spec fn are_leavers(people: [Text], book: Book, roster: Roster) -> Bool {
  people.all_distinct(person => person)
    and (every _, account in book { roster.has(account.owner) or people.has(account.owner) })
    and every person in people {
      not roster.has(person) and any _, account in book { account.owner == person }
    }
}

fn leavers(book: Book, roster: Roster) -> List<Text> {
  claim are_leavers(result, book, roster)

  owners = Set.of(book.map((_, account) => account.owner))
  owners.keys().filter(id => not roster.has(id)).sorted()
}

// ---- Workloads

// Everyone on the roster has their proposed workload in the report, and is warned of just if it
// misses their target.
pub spec fn Report.describes_workloads(self, inputs: Inputs, owners: Owners) -> Bool {
  @workloads.map(load => load.representative) == inputs.roster.keys()
    and (every load in @workloads {
      load.proposed == workload_of(load.representative, inputs.book, owners)
        and inputs.roster.get(load.representative) is some(person)
        and load.is_met == (not is_missed(person, load.proposed))
    })
    and (every id, person in inputs.roster {
      if is_missed(person, workload_of(id, inputs.book, owners)) {
        any load in @unmet_targets { load.representative == id }
      }
    })
    and every load in @unmet_targets {
      load.proposed == workload_of(load.representative, inputs.book, owners)
        and inputs.roster.get(load.representative) is some(person)
        and is_missed(person, load.proposed)
    }
}

pub data Load {
  representative: Text,
  target: Int,
  tolerance_percent: Int,
  current: Int,
  proposed: Int,
  is_met: Bool,
}

spec fn workload_of(representative: Text, book: Book, owners: Owners) -> Int {
  book.entry_list()
    .sum(entry => if owners.get(entry.key) == representative { entry.value.workload } else { 0 })
}

spec fn is_missed(person: Representative, workload: Int) -> Bool {
  100 * workload > person.target * (100 + person.tolerance_percent)
    or 100 * workload < person.target * (100 - person.tolerance_percent)
}

// Adds up the workload of each owner's accounts.
fn totals(book: Book, owners: Owners) -> Map<Text, Int> {
  claim every id: Text { (result.get(id) else 0) == workload_of(id, book, owners) }

  var sums = Map<Text, Int>()
  for entry in book.entry_list() {
    sums.get_or_insert(owners[entry.key], 0) += entry.value.workload
  }

  sums
}

fn loads(book: Book, roster: Roster, owners: Owners) -> List<Load> {
  before = totals(book, Map.of_pairs(book.map((id, account) => (id, account.owner))))
  after = totals(book, owners)
  roster.map((id, person) => {
    (band, proposed) = (person.band(), after.get(id) else 0)
    Load {
      representative: id,
      target: person.target,
      tolerance_percent: person.tolerance_percent,
      current: before.get(id) else 0,
      proposed,
      is_met: band.low <= proposed <= band.high,
    }
  })
}

// ---- Pins and regions

pub type Cause = not_on_roster | deal_closing | outside_region | pins_disagree

// `owner` is who gets the account. That may be the pin's choice, if another pin asked otherwise.
pub data PinConflict { pin: Pin, cause: Cause, family: Text, owner: Text }

// The pin isn't followed, or another on the same family asks for someone else.
pub spec fn is_in_conflict(pin: Pin, inputs: Inputs, owners: Owners) -> Bool {
  owners.get(pin.account) != pin.representative or any rival in inputs.pins {
    rival.representative != pin.representative
      and are_related(inputs.book, rival.account, pin.account)
  }
}

// The report has each pin that's in conflict, and no other.
pub spec fn Report.describes_pins(self, inputs: Inputs, owners: Owners) -> Bool {
  are_conflicts(@pin_conflicts, inputs, owners)
}

spec fn are_conflicts(conflicts: [PinConflict], inputs: Inputs, owners: Owners) -> Bool {
  (every pin in inputs.pins {
    if is_in_conflict(pin, inputs, owners) {
      any conflict in conflicts { conflict.pin == pin }
    }
  })
    and every conflict in conflicts {
      inputs.pins.has(conflict.pin)
        and is_in_conflict(conflict.pin, inputs, owners)
        and owners.get(conflict.pin.account) == conflict.owner
        and has_top(inputs.book, conflict.pin.account, conflict.family)
    }
}

fn pin_conflicts(inputs: Inputs, owners: Owners) -> List<PinConflict> {
  claim are_conflicts(result, inputs, owners)

  families = families_of(inputs)
  region_rules = RegionRules(inputs.roster)
  prove every pin in inputs.pins {
    every rival in inputs.pins {
      are_related(inputs.book, rival.account, pin.account)
        == (families.top_of[rival.account] == families.top_of[pin.account])
    }
  } by {
    related_by_tops(inputs.book, families.top_of, rival.account, pin.account)
  }

  prove every pin in inputs.pins {
    is_in_conflict(pin, inputs, owners)
      == (owners.get(pin.account) != pin.representative
        or families.profiles[families.top_of[pin.account]].pinned_to.any(
          person => person != pin.representative
        ))
  }

  inputs.pins.filter_map(pin => {
    (owner, top) = (owners[pin.account], families.top_of[pin.account])
    family = families.profiles[top]
    has_rival = family.pinned_to.any(person => person != pin.representative)
    if owner == pin.representative and not has_rival { return none }
    cause = cause_of(pin, family, inputs.roster, region_rules)
    PinConflict { pin, cause, family: top, owner }
  })
}

fn cause_of(pin: Pin, family: Profile, roster: Roster, region_rules: RegionRules) -> Cause {
  if not roster.has(pin.representative) { return :not_on_roster }
  if family.is_held {
    return if pin.representative == family.owner { :pins_disagree } else { :deal_closing }
  }

  if region_rules.allow_pin(family, pin.representative) { :pins_disagree } else { :outside_region }
}

fn outside_region(inputs: Inputs, owners: Owners) -> List<Text> {
  inputs.book.filter_map((id, account) => {
    is_outside =
      account.parent is none and not inputs.roster[owners[id]].regions.has(account.region)
    if is_outside { id } else { none }
  })
}
