// The stems, neighbors and tapes that tests share.
import ./fit { Neighbor }
import ./plot { Diameter, Point, Stem }
import ./species { Species }

pub fn stem_at(tag: Int, x: Int, y: Int, species: Species = :beech, diameter: Int = 200) -> Stem {
  Stem { tag, species, diameter, at: Point { x, y } }
}

pub fn new_stem_at(tag: Int, x: Int, y: Int, species: Species? = :beech) -> Stem {
  Stem { tag, species, diameter: 55, at: Point { x, y }, is_new: true }
}

pub fn tagged(tag: Int, distance: Int) -> Neighbor { Neighbor { distance, identity: :tagged(tag) } }

pub fn untagged(distance: Int, species: Species? = none, diameter: Diameter? = none) -> Neighbor {
  Neighbor { distance, identity: :untagged(species, diameter) }
}

// Beech 2075's tapes, as they're typed and as a record has them.
pub const beech_tapes: List<(Str, Str)> = [("4.4", "2341"), ("0.8", "2077"), ("4.53", "2093")]
pub const from_beech = "4.40 m to 2341; 0.80 m to 2077; 4.53 m to 2093"

// The sapling is a new tree that stands 3.72 m from 2075 and 2.83 m from 2080. It takes all three
// of its tapes to place it. Here they are as they're typed, as they're read and as they're
// recorded.
pub const sapling_tapes: List<(Str, Str)> = [("2.52", "2341"), ("2.98", "2077"), ("3.98", "2093")]

pub const sapling_neighbors: List<Neighbor> = [
  tagged(2_341, 252), tagged(2_077, 298), tagged(2_093, 398),
]

pub const from_sapling = "2.52 m to 2341; 2.98 m to 2077; 3.98 m to 2093"

// Both trees' tapes are to these tags.
pub const three_tags = "2341; 2077; 2093"
