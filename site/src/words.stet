// How measurements and lists are written on the page.
import ./fit { Neighbor }
import ./placing { Placing }
import ./plot { Stem, Tag }
import ./species { Species }

pub fn in_meters(centimeters: Int) -> Text { (F64(centimeters) / 100.0).to_fixed(2) }
pub fn in_centimeters(millimeters: Int) -> Text { (F64(millimeters) / 10.0).to_fixed(1) }

pub fn distance(centimeters: Int) -> Text { "{in_meters(centimeters)} m" }
pub fn diameter(millimeters: Int) -> Text { "{in_centimeters(millimeters)} cm" }

pub fn kind_of(stem: Stem) -> Text { stem.species?.label else "new tree" }
pub fn described(stem: Stem) -> Text { "{kind_of(stem)}, {diameter(stem.diameter)}" }

pub fn as_recorded(stem: Stem) -> Text {
  "a {described(stem)} in {if stem.is_new { plot.this_census } else { plot.last_census }}"
}

pub fn growth(millimeters: Int) -> Text {
  if millimeters == 0 { return "no growth" }
  "{if millimeters > 0 { "up" } else { "down" }} {diameter(millimeters.abs())}"
}

pub fn untagged(kind: Species?) -> Text { "untagged {kind?.label else "tree"}" }

pub fn tape(neighbor: Neighbor) -> Text {
  tree = match neighbor.identity {
    :tagged(tag) => "{tag}"
    :untagged(kind, none) => untagged(kind)
    :untagged(kind, some(size)) => "{untagged(kind)} of {diameter(size)}"
  }

  "{distance(neighbor.distance)} to {tree}"
}

pub fn whereabouts(answer: Placing) -> Text {
  match answer {
    :too_few_tapes => "To place it, tape three tags from the {plot.last_census} register."
    :no_spot => "These tapes don't meet. Check them."
    :several_places => "It could stand in more than one place. Tape another tag, off to one side."
    :placed(at) =>
      "It stands {distance(at.x)} east and {distance(at.y)} north, in {at.quadrat().name()}."
  }
}

pub fn listed(items: [Text]) -> Text {
  if items.size < 2 { return items.join("") }
  "{items[..items.size - 1].join(", ")} and {items[items.size - 1]}"
}

pub fn records_of(trees: [Tag]) -> Text {
  if trees is [only] { return "{only}'s record" }
  "the records of {listed(trees.map(tag => "{tag}"))}"
}

expect distance(305) == "3.05 m" and diameter(7) == "0.7 cm"
expect [12, 0, -3].map(growth) == ["up 1.2 cm", "no growth", "down 0.3 cm"]
expect listed(["A"]) == "A" and listed(["A", "B", "C"]) == "A, B and C"
