// The simulated people: what they dig up, and which finds they link.
import random { Rng }
import ./notes { Content, Link, NoteId, Relation }

const kinds: List<Text> = ["shard", "bone", "coin"]

// There are few labels on purpose, so that different finds often have the same one.
pub fn dig_up(edit rng: Rng) -> Content {
  :find("{kinds[rng.below(kinds.size)]} {rng.between(1, 3)}")
}

// Links an older bag and the newest, which may not have been uploaded yet, either way round.
// Anyone can read the bags, so the link may be noted on a tablet that has neither find.
pub fn spot_link(edit rng: Rng, bags: [NoteId]) -> Content? {
  if bags.size < 2 { return none }
  (older, newest) = (bags[rng.below(bags.size - 1)], bags[bags.size - 1])
  (from, to) = if rng.below(2) == 0 { (older, newest) } else { (newest, older) }
  :link(Link { from, relation: Relation.all[rng.below(Relation.all.size)], to })
}

test "a link joins two different bags" (seed: Int) {
  var rng = random.new(seed)
  bags = [NoteId { tablet: 1, line: 1 }, NoteId { tablet: 2, line: 1 }]
  expect spot_link(edit rng, bags[..1]) is none
  expect spot_link(edit rng, bags) is some(:link(link))
    and [link.from, link.to].sorted_by(end => end.tablet) == bags
}
