// Short ways to write stems and neighbors in tests.
import ./fit { Neighbor }
import ./plot { Diameter, Point, Stem }
import ./species { Species }

pub fn stem_at(tag: Int, x: Int, y: Int, species: Species = :beech, diameter: Int = 200) -> Stem {
  Stem { tag, species, diameter, at: Point { x, y } }
}

pub fn new_stem_at(tag: Int, x: Int, y: Int, species: Species? = :beech) -> Stem {
  Stem { tag, species, diameter: 55, at: Point { x, y }, is_new: true }
}

pub fn tagged(tag: Int, distance: Int) -> Neighbor { Neighbor { distance, identity: :tagged(tag) } }

pub fn untagged(distance: Int, species: Species? = none, diameter: Diameter? = none) -> Neighbor {
  Neighbor { distance, identity: :untagged(species, diameter) }
}
