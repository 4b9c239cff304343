// The rules on regions, for explaining a pin conflict or a change. ./planner applies them with code
// of its own, so an explanation takes nothing on trust from the search.
import ./planner { Profile }
import ./roster { Roster }

pub type RegionRules {
  roster: read Roster,
  covered: Set<Text>,  // the regions that anyone on the roster covers
}

pub fn RegionRules.new(roster: Roster) -> RegionRules {
  RegionRules { roster, covered: Set.of(roster.values().flat_map(person => person.regions)) }
}

// Whether the family may be pinned to this person, who is on the roster. Anyone may be pinned to a
// family in a region that nobody covers.
pub fn RegionRules.allow_pin(self, family: Profile, person: Str) -> Bool {
  not @covered.has(family.region) or @roster[person].regions.has(family.region)
}

// Whether this person, who is on the roster, may have the family without a pin. In a region that
// nobody covers, it stays with its owner unless they're leaving.
pub fn RegionRules.allow_unpinned(self, family: Profile, person: Str) -> Bool {
  if @covered.has(family.region) { return @allow_pin(family, person) }
  person == family.owner or not @roster.has(family.owner)
}
