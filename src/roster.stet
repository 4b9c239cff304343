// The representatives who will own accounts after the reshuffle. Anyone else is leaving.
import ./book { Name, Region }

// The most is what all of the accounts could add up to.
pub type Target = Int where 0 <= it <= 50_000_000_000
pub type Percent = Int where 0 <= it <= 100
pub type Regions = List<Region> where it.size <= 1_000

pub const max_representatives = 1_000

pub data Representative { name: Name, regions: Regions, target: Target, tolerance_percent: Percent }

pub type Roster = Map<Text, Representative>

// The workloads that meet a target, including both ends.
pub data Band { low: Int, high: Int }

pub fn Representative.band(self) -> Band {
  slack = @target * @tolerance_percent / 100
  Band { low: @target - slack, high: @target + slack }
}

test "a band has just the whole workloads that are within the tolerance" {
  ann = Representative { name: "Ann", regions: [], target: 100, tolerance_percent: 10 }
  expect ann.band() == Band { low: 90, high: 110 }
  expect Representative { ..ann, target: 19 }.band() == Band { low: 18, high: 20 }
  expect Representative { ..ann, target: 0 }.band() == Band { low: 0, high: 0 }
}
