import ./entry { Entry }
import ./samples { tagged, untagged }

expect ["23.4", " 23,4 ", "23.40"].all(text => read_diameter(text) == 234)
expect ["", "0", "-3", "300.1", "23.45", "big", "1e99"].all(text => read_diameter(text) is none)
expect read_distance("3.") == 300 and read_distance(".5") == 50 and read_distance("30.01") is none

test "a sheet is read in millimeters and centimeters" {
  lines: List<Line> = [
    Line { letter: "A", distance: "3.25", tag: "1500", diameter: "ignored beside a tag" },
    Line { letter: "B" },
    Line { letter: "C", distance: "4", species: :beech, diameter: "12" },
  ]
  sheet = Sheet { diameter: "23.4", species: :hemlock, quadrat: "C2", lines }
  trunk = Trunk {
    diameter: 234,
    species: :hemlock,
    quadrat: plot.Quadrat { column: 2, row: 1 },
    neighbors: [tagged(1_500, 325), untagged(400, species: :beech, diameter: 120)],
  }

  tapes: List<Text> = ["3.25 m to 1500", "4.00 m to untagged beech of 12.0 cm"]
  expect sheet.reading(Census()) == Reading { trunk, letters: ["A", "C"], left_out: ["B"], tapes }
}

test "a tag counts as read even if its line is left out, unless the register lacks it" {
  lines: List<Line> = [
    Line { letter: "A", distance: "3", tag: "1500" },
    Line { letter: "B", tag: " 1501 " },
    Line { letter: "C", distance: "325", tag: "1502" },
    Line { letter: "D", distance: "4", tag: "1501" },
    Line { letter: "E", distance: "4", tag: "1500" },
    Line { letter: "F", distance: "4", tag: "150" },
  ]
  trunk = Trunk { diameter: 234, neighbors: [tagged(1_500, 300)], untaped_tags: [1_501, 1_502] }
  tapes: List<Text> = [
    "3.00 m to 1500",
    "left out: 325 m to 1502",
    "left out: 4 m to 1501",
    "left out: 4 m to 1500",
    "left out: 4 m to 150",
  ]
  expect Sheet { diameter: "23.4", lines }.reading(Census())
    == Reading { trunk, letters: ["A"], left_out: ["B", "C", "D", "E", "F"], tapes }
}

fn tapes_on(line: Line) -> List<Text> {
  Sheet { diameter: "20", lines: [line] }.reading(Census())?.tapes
    else panic("the sheet has a diameter")
}

test "a line that's left out loses the spaces at the ends of its entries, of any kind" {
  line = Line { distance: "\u{a0}3 or 4\u{3000}", diameter: " 12 " }
  expect tapes_on(line) == ["left out: 3 or 4 m to untagged tree of 12 cm"]
}

test "every distance that counts is recorded as the one that was typed" {
  for centimeters in 1..=3_000 {
    distance = "{centimeters / 100}.{(centimeters % 100).zero_pad(2)}"
    expect tapes_on(Line { distance, tag: "1500" }) == ["{distance} m to 1500"]
  }
}

test "a suggested tag counts as read once it has a distance, and one typed over it does at once" {
  var sheet = Sheet { diameter: "23.4" }
  expect sheet.line_for(:tagged(1_500)) == 0
  expect sheet.reading(Census())?.trunk == Trunk { diameter: 234 }
  sheet.lines[0].tag = "1501"
  expect sheet.reading(Census())?.trunk == Trunk { diameter: 234, untaped_tags: [1_501] }
  sheet.lines[0] = Line { ..sheet.lines[0], tag: "1500", distance: "325" }
  expect sheet.reading(Census())?.trunk == Trunk { diameter: 234, untaped_tags: [1_500] }
}

test "every quadrat can be chosen by its name" {
  for square in plot.quadrats {
    expect Sheet { diameter: "20", quadrat: square.name() }.reading(Census())?.trunk.quadrat
      == square
  }
}

fn problem_with(distance: Str, tag: Str = "", diameter: Str = "") -> Problem? {
  first = Line { letter: "A", distance: "2", tag: "1500" }
  Sheet { lines: [first, Line { letter: "B", distance, tag, diameter }] }.problem_at(1, Census())
}

test "each mistake in a line is named" {
  expect problem_with("3") is none
  expect problem_with(" ") == :no_distance
  expect problem_with("325") == :bad_distance
  expect problem_with("3", diameter: "0") == :bad_diameter
  expect problem_with("3", tag: "150") == :unknown_tag
  expect problem_with("3", tag: "15oo") == :unknown_tag
  expect problem_with("3", tag: " 01500") == :repeated_tag
}

test "a sheet has eight lines, and gives a removed line's letter to the next" {
  var sheet = Sheet {}
  for i in 0..8 { expect sheet.add_line(Line {}) == i }
  expect sheet.is_full() and sheet.add_line(Line {}) is none
  _ = sheet.lines.remove(1)
  expect sheet.add_line(Line {}) == 7
  expect sheet.lines.map(line => line.letter).join("") == "ACDEFGHB"
}

test "a practice tape goes in an empty line before it takes a new one" {
  var sheet = Sheet { lines: [Line { letter: "A", tag: "1500" }, Line { letter: "B" }] }
  expect sheet.write_down(Line { distance: "2" }) and sheet.write_down(Line { distance: "3" })
  expect sheet.write_down(Line { distance: "4", tag: "1500" })
  expect sheet.lines.map(line => "{line.letter}{line.distance}") == ["A4", "B2", "C3"]
}

type Spelling = blank | plain | padded | with_zero | another_tag
type Taping = not_yet | mistyped | done

fn sheet_of(scribbles: [(Spelling, Taping, Species?)]) -> Sheet {
  var sheet = Sheet { diameter: "20" }
  for (spelling, taping, species) in scribbles[..min(scribbles.size, 7)] {
    tag: Text = ["", "1500", " 1500 ", "01500", "1501"][Int(spelling)]
    distance: Text = ["", "453", "2"][Int(taping)]
    _ = sheet.add_line(Line { tag, distance, species })
  }

  sheet
}

fn neighbors_on(sheet: Sheet) -> List<Neighbor> {
  sheet.reading(Census())?.trunk.neighbors else panic("the sheet has a diameter")
}

test "a tape to a tag counts, whatever else is on the sheet" (
  scribbles: List<(Spelling, Taping, Species?)>,
) {
  var sheet = sheet_of(scribbles)
  before = neighbors_on(sheet)
  is_taped = before.any(neighbor => neighbor.identity == :tagged(1_500))
  expect (sheet.line_of(1_500, Census()) is not none) == is_taped
  if is_taped { return }

  is_practice = each(false, true)
  if is_practice {
    expect sheet.write_down(Line { distance: "4.53", tag: "1500" })
  } else {
    position = sheet.line_for(:tagged(1_500)) else panic("there's room")
    sheet.lines[position].distance = "4.53"
  }

  after = neighbors_on(sheet)
  expect after.has(tagged(1_500, 453)) and after.filter(it => it != tagged(1_500, 453)) == before
}

test "a new tree's tag is read, and its line counts once the tree has a place" {
  var so_far = Census()
  unplaced = Entry { tag: 5_001, finding: :new_tree, diameter: 55 }
  placed = Entry { ..unplaced, tag: 5_002, place: plot.Point { x: 100, y: 100 } }
  expect so_far.record(unplaced) and so_far.record(placed)

  var sheet = Sheet { diameter: "23.4" }
  for tag in ["5001", "5002", "5002", "5003"] { _ = sheet.add_line(Line { distance: "3", tag }) }
  expect List.filled_by(4, position => sheet.problem_at(position, so_far))
    == [some(:no_place), none, some(:repeated_tag), some(:unknown_tag)]
  expect sheet.reading(so_far)?.trunk
    == Trunk { diameter: 234, neighbors: [tagged(5_002, 300)], untaped_tags: [5_001] }
}
