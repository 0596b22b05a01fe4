// How measurements and lists are written on the page.
import unicode
import ./fit { Neighbor }
import ./placing { Placing }
import ./plot { Stem, Tag }
import ./species { Species }

pub fn in_meters(centimeters: Int) -> Text { (F64(centimeters) / 100.0).to_fixed(2) }
pub fn in_centimeters(millimeters: Int) -> Text { (F64(millimeters) / 10.0).to_fixed(1) }

pub fn distance(centimeters: Int) -> Text { "{in_meters(centimeters)} m" }
pub fn diameter(millimeters: Int) -> Text { "{in_centimeters(millimeters)} cm" }

pub fn kind_of(stem: Stem) -> Text { stem.species?.label else "new tree" }
pub fn described(stem: Stem) -> Text { "{kind_of(stem)}, {diameter(stem.diameter)}" }

pub fn as_recorded(stem: Stem) -> Text {
  "a {described(stem)} in {if stem.is_new { plot.this_census } else { plot.last_census }}"
}

pub fn growth(millimeters: Int) -> Text {
  if millimeters == 0 { return "no growth" }
  "{if millimeters > 0 { "up" } else { "down" }} {diameter(millimeters.abs())}"
}

// A record's tape for a line that counts.
pub fn tape(neighbor: Neighbor) -> Text {
  tree = match neighbor.identity {
    :tagged(tag) => "{tag}"
    :untagged(kind, size) => untagged(kind, size.map(millimeters => in_centimeters(millimeters)))
  }

  tape_to(tree, in_meters(neighbor.distance))
}

// A record's tape for a line that's left out, from what was typed on it. The form hides the species
// and the diameter once there's a tag.
pub fn left_out_tape(meters: Str, tag: Str, kind: Species?, centimeters: Str) -> Text {
  tree = as_typed(tag) else untagged(kind, as_typed(centimeters))
  "left out: {tape_to(tree, unicode.trim(meters))}"
}

fn as_typed(field: Str) -> Text? {
  if field.is_blank() { none } else { "{unicode.trim(field)}" }
}

fn tape_to(tree: Str, meters: Str) -> Text { "{meters} m to {tree}" }

fn untagged(kind: Species?, centimeters: Text?) -> Text {
  tree = "untagged {kind?.label else "tree"}"
  if centimeters is some(size) { "{tree} of {size} cm" } else { tree }
}

pub fn whereabouts(answer: Placing) -> Text {
  match answer {
    :too_few_tapes => "To place it, tape three tags from the {plot.last_census} register."
    :no_spot => "These tapes don't meet. Check them."
    :several_places => "It could stand in more than one place. Tape another tag, off to one side."
    :placed(at) =>
      "It stands {distance(at.x)} east and {distance(at.y)} north, in {at.quadrat().name()}."
  }
}

pub fn listed(items: [Text]) -> Text {
  if items.size < 2 { return items.join("") }
  "{items[..items.size - 1].join(", ")} and {items[items.size - 1]}"
}

pub fn records_of(trees: [Tag]) -> Text {
  if trees is [only] { return "{only}'s record" }
  "the records of {listed(trees.map(tag => "{tag}"))}"
}

expect distance(305) == "3.05 m" and diameter(7) == "0.7 cm"
expect [12, 0, -3].map(growth) == ["up 1.2 cm", "no growth", "down 0.3 cm"]
expect listed(["A"]) == "A" and listed(["A", "B", "C"]) == "A, B and C"
