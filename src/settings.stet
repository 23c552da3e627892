// What a run is made of. The same settings always give the same run.

pub type TabletCount = Size where it >= 1, "must be at least 1"
pub type Span = Duration where it >= 0s, "can't be negative"

pub data Settings {
  seed: Int = 1,
  tablets: TabletCount = 3,
  finds: Size = 20,
  links: Size = 10,
  duration: Span = 2m,  // how long the digging goes on
} where links == 0 or finds >= 2
