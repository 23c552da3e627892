// The simulated people: what they dig up, and which finds they link.
import random { Rng }
import ./notes { Content, Link, NoteId, Relation, TabletId }

const kinds: List<Text> = ["shard", "bone", "coin"]

// There are few labels on purpose, so that different finds often have the same one.
pub fn dig_up(edit rng: Rng) -> Content {
  :find("{kinds[rng.below(kinds.size)]} {rng.between(1, 3)}")
}

// Links an older bag to the newest, which may not have been uploaded yet. Returns the link with
// the tablet that it is noted on.
pub fn spot_link(edit rng: Rng, bags: [NoteId]) -> (TabletId, Content)? {
  if bags.size < 2 { return none }
  (from, to) = (bags[rng.below(bags.size - 1)], bags[bags.size - 1])
  relation = Relation.all[rng.below(Relation.all.size)]
  (from.tablet, :link(Link { from, relation, to }))
}

test "a link joins two different bags, and is noted on the first one's tablet" (seed: Int) {
  var rng = random.new(seed)
  bags = [NoteId { tablet: 1, line: 1 }, NoteId { tablet: 2, line: 1 }]
  expect spot_link(edit rng, bags[..1]) is none
  expect spot_link(edit rng, bags) is some((tablet, :link(link)))
    and link.from != link.to
    and tablet == link.from.tablet
}
