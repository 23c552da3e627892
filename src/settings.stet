// What a run is made of. The same settings always give the same run.
import cli

pub type TabletCount = Int where 1 <= it <= 1 << 56  // the largest Size
pub type Percent = Int where 0 <= it <= 100
pub type Span = Duration where it >= 0s, "can't be negative"

pub data Settings {
  seed: Int = 1,             // decides all that happens by chance
  tablets: TabletCount = 3,  // how many tablets are in use
  finds: Size = 20,          // how many finds are dug up
  links: Size = 10,          // how many links are noted
  duration: Span = 2m,       // how long the digging goes on, and the faults with it
  loss: Percent = 20,        // the percentage of messages that are lost
  repeat: Percent = 10,      // the percentage of the rest that arrive twice
  delay: Span = 10s,         // one message in four is late by up to this much
  outages: Size = 3,         // how often a tablet goes out of range
  crashes: Size = 6,         // at most how often a node crashes
  stranded: Size = 0,        // how many of the tablets are never in range
}
  where links == 0 or finds >= 2, "a link needs two finds, so give --links 0 or more --finds",
    stranded < tablets, "--stranded must leave a tablet in range"

pub Settings is cli.Cli

// The stranded tablets are the last ones, so those from 1 to this can reach the registrar.
pub fn Settings.reachable(self) -> TabletCount { @tablets - @stranded }
