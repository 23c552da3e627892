// What a run is made of. The same settings always give the same run.
import cli

pub type TabletCount = Int where 1 <= it <= 1 << 56  // the largest Size
pub type Span = Duration where it >= 0s, "can't be negative"

pub data Settings {
  seed: Int = 1,             // decides all that happens by chance
  tablets: TabletCount = 3,  // how many tablets are in use
  finds: Size = 20,          // how many finds are dug up
  links: Size = 10,          // how many links are noted
  duration: Span = 2m,       // how long the digging goes on
} where links == 0 or finds >= 2, "a link needs two finds, so give --links 0 or more --finds"

pub Settings is cli.Cli
