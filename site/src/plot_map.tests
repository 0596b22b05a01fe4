import test_tabs { BoundingBox, BrowserTab, css }
import ./words
import ./worker {
  offered, open_after_sapling, open_blank_sheet, open_with_beech, open_with_sapling,
  open_with_twins, suggestion, take_back, tape_tagged, tape_white_oak, type_beech, type_trunk,
}

with test_tabs

fn numbers(tab: BrowserTab, selector: Str, names: [Str]) -> List<F64> {
  names.filter_map(name => (try tab.attribute(css(selector), name)).to_float())
}

fn dots_in(tab: BrowserTab, selector: Str) -> Int {
  (tab.attribute(css(selector), "d") else "").bytes.count(byte => byte == 'M')
}

test "scattered candidates are marked on the whole plot" {
  tab = open_with_beech()
  expect tab.count(css(".map .marker")) == 12
  expect dots_in(tab, ".found-stems") == 1_190 and dots_in(tab, ".missing-stems") == 1_210
}

test "the map and the sketch put each neighbor where the register has it" {
  tab = open_with_beech()
  tape_tagged(tab, "A", "4.8", "2087")

  // The map is 420 pixels to 11 m, and 2087 is 3.59 m west and 3.21 m north of 2075.
  expect numbers(tab, ".map .marker", ["cx", "cy"]) == [400.0, 210.0]
  expect numbers(tab, ".map .tape-line", ["x2", "y2"]) == [262.9, 87.4]
  expect numbers(tab, ".map .tape-ring", ["cx", "cy", "r", "stroke-width"])
    == [262.9, 87.4, 183.3, 22.9]

  // The sketch is 96 pixels to 6 m.
  expect numbers(tab, ".sketch .letter-mark circle", ["cx", "cy"]) == [-57.4, -51.4]
  expect numbers(tab, ".sketch .tape-ring", ["r"]) == [76.8]

  tab.click("Whole plot")
  expect numbers(tab, ".map .marker", ["cx", "cy"]) == [393.6, 138.4]
}

test "a candidate's sketch shows its tapes on the map, until it's ruled out" {
  tab = open_with_twins()
  expect tab.texts(css(".map .marked")) == ["2075", "2080"]
  expect tab.count(css(".map .tape-line")) == 0
  tab.click("Show 2080 on the map")
  expect numbers(tab, ".map .tape-line", ["x1", "y1", "x2", "y2"]) == [400.0, 210.0, 563.8, 209.6]
  tape_white_oak(tab, "B")
  expect tab.texts(css(".map .marked")) == ["2075"]
  expect numbers(tab, ".map .marker", ["cx", "cy"]) == [400.0, 210.0]
}

test "the map of the next trunk shows all its candidates, whichever was picked out before" {
  tab = open_with_twins()
  tab.click("Show 2080 on the map")
  expect tab.attribute("All candidates", "aria-pressed") == "false"
  if each(true, false) {
    tab.click("Record as 2075")
    tab.click("Next trunk")
    tab.type("Diameter (cm)", "29.8")
  } else {
    tab.click("Practice")
  }

  expect tab.attribute("All candidates", "aria-pressed") == "true"
  expect dots_in(tab, ".found-stems") + dots_in(tab, ".missing-stems") == 2_400
}

test "when nothing fits, the map shows the whole ring around the tagged neighbor" {
  tab = open_with_beech()
  tape_tagged(tab, "A", "7.7", "2087")
  expect tab.count(css(".map .marker")) == 0
  expect numbers(tab, ".map .tape-ring", ["cx", "cy", "r"]) == [400.0, 210.0, 192.5]
}

test "the suggested tree, the scales and the forecast's tapes are drawn to size" {
  tab = open_with_twins()

  // The map is 420 pixels to 12.44 m, and 2093 is 1.56 m west and 3.5 m north of its middle.
  expect numbers(tab, ".next-mark", ["cx", "cy"]) == [347.3, 91.8]
  expect tab.attribute(css(".scale path"), "d") == "M108 -16v9h67.5v-9"
  expect tab.texts(css(".scale text")) == ["North ↑", "2 m"]
  expect tab.count(css(".sketch text", text: "⌀ 12 m")) == 2
  expect (tab.attribute(css("li:first-child .tape"), "style") else "").contains("60%")
}

test "the place that the tapes give is marked where it is" {
  tab = open_with_sapling()

  // The map is 420 pixels to 14.75 m, and the place is 92 cm east and 69.5 cm north of its middle.
  expect tab.attribute(css(".place-mark"), "transform") == "translate(426.2 190.2)"
}

test "a placed new tree has its own mark on the map and the cards, until it's taken back" {
  tab = open_after_sapling()
  expect tab.texts(css(".legend .is-new")) == ["new tree"]
  expect dots_in(tab, ".map .new-stems") == 1
  expect dots_in(tab, ".found-stems") == 1_190 and dots_in(tab, ".missing-stems") == 1_210

  // The map is 420 pixels to 12.44 m, and 5001 is 2.24 m east and 2.32 m north of its middle.
  type_beech(tab)
  expect (tab.attribute(css(".map .new-stems"), "d") else "").starts_with("M475.6 131.7m")
  expect numbers(tab, ".next-mark", ["cx", "cy"]) == [475.6, 131.7]
  expect tab.texts(css(".stem-name")).has("5001") and tab.count(css(".sketch .new-stems")) == 2
  tape_tagged(tab, "B", "3.72", "5001")
  expect tab.count(css(".map .tape-ring")) == 2 and tab.count(css(".map .tape-line")) == 2

  take_back(tab, "5001")
  tab.click("Identify a trunk")
  expect dots_in(tab, ".map .new-stems") == 0 and tab.count(css(".sketch .new-stems")) == 0
  expect not tab.texts(css(".stem-name")).has("5001") and tab.count(css(".map .tape-ring")) == 1
}

test "a new tree with no place, or from the other census, isn't on the map" {
  is_placed = each(true, false)
  tab = open_after_sapling(tapes: if is_placed { 3 } else { 2 })
  if is_placed { tab.click("Practice") }
  expect dots_in(tab, ".map .new-stems") == 0
}

test "labels are at least 11 pixels, and never overlap or run off the map" {
  set_time_limit(120s)
  tab = open_after_sapling()
  type_beech(tab)
  tape_tagged(tab, "B", "", "2077")
  for width in [390, 320, 768, 769, 1_216, 1_217, 1_400, 1_920] {
    tab.resize(width, 800)
    map = tab.bounding_box(css(".map svg[role=img]"))
    size = numbers(tab, ".map g:has(> .stem-name)", ["font-size"])[0]
    expect (width, size * map.width / 800.0 >= 11.0) == (width, true)

    boxes = tab.bounding_boxes(css(".stem-name"))
    expect boxes.size >= 12
    for i, box in boxes {
      expect (width, boxes[..i].any(other => other.overlaps(box))) == (width, false)
      expect map.x <= box.x and box.x + box.width <= map.x + map.width
      expect map.y <= box.y and box.y + box.height <= map.y + map.height
    }

    // These are the candidates, the sheet's tags and the suggested tree. On a phone, 2077's label
    // has nowhere to go but over a candidate.
    first: List<Text> = ["2075", "2080", "2341", "2077", "5001"]
    kept = first.filter(tag => width > 390 or tag != "2077")
    expect tab.texts(css(".stem-name"))[..kept.size] == kept
  }
}

test "North and the scale are at least 11 pixels, and cover no label or stem" {
  set_time_limit(120s)
  tab = open_with_twins()
  is_close = each(true, false)
  if not is_close { tab.click("Whole plot") }
  expect tab.texts(css(".scale text")) == ["North ↑", if is_close { "2 m" } else { "10 m" }]
  for width in [390, 320, 768, 769, 1_216, 1_217, 1_400, 1_920] {
    tab.resize(width, 800)
    (map, strip) =
      (tab.bounding_box(css(".map svg[role=img]")), tab.bounding_box(css(".scale rect")))
    size = numbers(tab, ".scale", ["font-size"])[0]
    expect (width, size * map.width / 800.0 >= 11.0) == (width, true)

    parts = tab.bounding_boxes(css(".scale :is(text, path)"))
    for i, part in parts {
      expect (width, parts[..i].any(other => other.overlaps(part))) == (width, false)
      expect map.x <= part.x and part.x + part.width <= map.x + map.width
      expect map.y <= part.y and part.y + part.height <= strip.y + strip.height
    }

    expect tab.bounding_boxes(css(".scale text")).all(text => text.height >= 11.0)
    below = tab.bounding_boxes(css(if is_close { ".stem-name" } else { ".map .missing-stems" }))
    expect not below.is_empty() and not below.any(box => box.overlaps(strip))
  }
}

test "in a clump on a phone, the candidates keep their labels and other stems lose theirs" {
  tab = open_with_beech()
  tab.type("Quadrat", "E4")
  on_desk = tab.count(css(".stem-name"))
  tab.resize(390, 800)
  names = tab.texts(css(".stem-name"))
  expect names.size < on_desk and Set.of(names).size == names.size
  expect tab.texts(css(".map .marked")).sorted() == ["2072", "2074", "2075", "2079", "2080"]
}

fn open_in_quadrat(width: Int, diameter: Str, species: Str, quadrat: Str) -> BrowserTab {
  tab = open_blank_sheet()
  tab.resize(width, 800)
  tab.type("Quadrat", quadrat)
  type_trunk(tab, diameter, species, [])
  tab
}

fn apart(one: BoundingBox, other: BoundingBox) -> F64 {
  east = one.x - other.x + (one.width - other.width) / 2.0
  east.hypot(one.y - other.y + (one.height - other.height) / 2.0)
}

// A shape's box leaves out its stroke, which reaches this far on the canvas.
fn with_stroke(tab: BrowserTab, selector: Str, reach: F64) -> List<BoundingBox> {
  if tab.count(css(selector)) == 0 { return [] }
  by = reach * tab.bounding_box(css(".map svg[role=img]")).width / 800.0
  tab.bounding_boxes(css(selector)).map(box => BoundingBox {
    x: box.x - by,
    y: box.y - by,
    width: box.width + 2.0 * by,
    height: box.height + 2.0 * by,
  })
}

// What's wrong with the labels as they're drawn. The marks are in the same order as the cards.
fn misleading_labels(tab: BrowserTab, width: Int) -> List<Text> {
  (tags, names) = (offered(tab), tab.texts(css(".stem-name")))
  marks = with_stroke(tab, ".map .marker", if width <= 768 { 8.0 } else { 4.0 })
  rings = with_stroke(tab, ".map .next-mark", 1.25)
  expect marks.size == tags.size

  // A map that takes in a whole quadrat has no labels.
  if names.is_empty() { return [] }

  var faults = List<Text>()
  for i, label in tab.bounding_boxes(css(".stem-name")) {
    if rings.any(ring => label.overlaps(ring)) { faults.push("{names[i]} covers the ring") }
    for j, mark in marks {
      if label.overlaps(mark) { faults.push("{names[i]} covers {tags[j]}") }
      if tags.find(names[i]) is some(own)
          and own != j
          and apart(label, mark) <= apart(label, marks[own]) {
        faults.push("{names[i]} is nearer {tags[j]}")
      }
    }
  }

  faults
}

test "two oaks that stand close together don't get each other's labels" {
  tab = open_in_quadrat(1_400, "39.9", "red oak", "J5")
  expect misleading_labels(tab, 1_400) == []
  expect ["3384", "3392"].all(tag => tab.texts(css(".map .marked")).has(tag))
}

test "nor do two on a phone, where no label covers the ring either" {
  tab = open_in_quadrat(390, "12.9", "white oak", "E4")
  expect suggestion(tab) == "The tree tagged 2094"
  expect misleading_labels(tab, 390) == []
}

test "two beeches that stand farther apart keep their labels on a phone" {
  tab = open_with_twins()
  tab.resize(390, 800)
  expect misleading_labels(tab, 390) == []
  expect tab.texts(css(".map .marked")) == ["2075", "2080"]
}

// Missing stems that have a missing look-alike of much the same size within a meter.
fn close_look_alikes() -> List<Stem> {
  found = Set.of(forest.found_by_crew)
  missing = forest.register.filter(stem => not found.has(stem.tag))
  missing.filter(
    stem => missing.any(
      other => other.tag > stem.tag
        and other.species?.look == stem.species?.look
        and (other.diameter - stem.diameter).abs() <= 10
        and other.at.distance(stem.at) <= 100
    )
  )
}

test "no label misleads in a clump, on any screen, or with a candidate picked out" {
  set_time_limit(5m)
  (width, first) = each((320, 0), (768, 1), (769, 2), (1_400, 3))
  tab = open_blank_sheet()
  tab.resize(width, 800)
  clumps = close_look_alikes()
  for i in first..clumps.size by 4 {
    stem = clumps[i]
    tab.type("Quadrat", stem.at.quadrat().name())
    type_trunk(tab, words.in_centimeters(stem.diameter + 10), words.kind_of(stem), [])
    while tab.count(css(".shortlist > button")) > 0 { tab.click(css(".shortlist > button")) }
    expect (stem.tag, misleading_labels(tab, width)) == (stem.tag, [])
    tab.click("Show {stem.tag} on the map")
    expect tab.count(css(".stem-name")) > 0
    expect (stem.tag, misleading_labels(tab, width)) == (stem.tag, [])
    tab.click("All candidates")
  }
}
