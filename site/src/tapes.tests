// A record keeps every line that has a distance, even one that the search leaves out.
import json { Json }
import test_tabs { BrowserTab }
import ./census { Census }
import ./entry { Entry }
import ./fit { Tolerances }
import ./fresh_tapes { FreshTapes }
import ./samples { beech_tapes, from_beech, from_sapling, sapling_tapes, three_tags }
import ./sheet { Line, Sheet }
import ./species { Species }
import ./worker {
  downloaded_rows, letters, open_after_sapling, open_with_beech, sapling_stands, tape_afresh,
  tape_tagged, tape_untagged, type_sapling, type_trunk, whereabouts,
}

with test_tabs

test "a stem that's recorded anyway keeps the tapes that were left out" {
  tab = open_after_sapling(tapes: 2)
  others: List<(Str, Str)> = [("3.72", "5001"), ("3.105", "2098"), ("6.1", "9999")]
  type_trunk(tab, "27.5", "beech", beech_tapes + others)
  tab.click("Record as 2075 anyway")
  left_out = "left out: 3.72 m to 5001; left out: 3.105 m to 2098; left out: 6.1 m to 9999"
  expect downloaded_rows(tab)[1]
    == "2075,Retagged,27.5,beech,,{from_beech}; {left_out},{three_tags}; 5001; 2098,,,diameter"
}

test "so do a candidate and a new tree, in the sheet's order" {
  tab = open_with_beech()
  tape_untagged(tab, "A", "2", "hemlock", "400")
  tape_tagged(tab, "B", "4.4", "2341")
  tape_tagged(tab, "C", "0.8", "2077")
  tape_tagged(tab, "D", "", "2093")
  tab.click("Record as 2075")
  tab.click("Next trunk")
  type_trunk(tab, "5.5", "beech", sapling_tapes + [("3.105", "2098")])
  tab.click("Record as a new tree")
  hemlock = "left out: 2 m to untagged hemlock of 400 cm"
  expect downloaded_rows(tab) == [
    "2075,Retagged,29.8,beech,,{hemlock}; 4.40 m to 2341; 0.80 m to 2077,{three_tags},,,",
    "5001,New tree,5.5,beech,,{from_sapling}; left out: 3.105 m to 2098,{three_tags}; 2098,100.50,71.50,",
  ]
}

test "so does Place it, which places the tree without them" {
  tab = open_after_sapling(tapes: 2)
  others: List<(Str, Str)> = [(" 1,0 ", " 5001 "), ("2", ""), ("9", "2341")]
  tape_afresh(tab, others[..2] + sapling_tapes + others[2..])
  expect whereabouts(tab) == sapling_stands
  tab.click("Save its place")
  first = "left out: 1,0 m to 5001; left out: 2 m to untagged tree"
  expect downloaded_rows(tab)[0]
    == "5001,New tree,5.5,beech,,{first}; {from_sapling}; left out: 9 m to 2341,{three_tags},100.50,71.50,"
}

// What's typed in a line's fields, and what a record says of each if the line counts. 2098 is
// 3.29 m from the sapling.
table Length | typed: Str | counted: Str {
  blank      | " "        | ""
  plain      | "3.29"     | "3.29"
  padded     | " 3,3 "    | "3.30"
  too_fine   | "3.105 "   | ""
  too_long   | "329"      | ""
  in_words   | " 3 or 4"  | ""
}

table Tagging | typed: Str {
  no_tag      | ""
  mapped      | " 02098"
  unplaced    | "5001"
  unknown     | "9999 "
  smudged     | "20?8"
}

table Thickness | typed: Str | counted: Str {
  blank         | ""         | ""
  plain         | " 12"      | " of 12.0 cm"
  too_thick     | "400 "     | ""
}

data Scribble { length: Length, tagging: Tagging, thickness: Thickness, is_hemlock: Bool }
type Scribbles = List<Scribble> where it.size <= 5

// What a record has to say of those lines. Place it takes only tags, and has no other fields.
fn tapes_for(scribbles: [Scribble], is_placing: Bool) -> List<Text> {
  var tapes = List<Text>()
  for i, line in scribbles {
    if line.length == :blank { continue }
    thickness = if is_placing { Thickness.blank } else { line.thickness }
    untagged = if line.is_hemlock and not is_placing { "untagged hemlock" } else { "untagged tree" }
    can_count = match line.tagging {
      :no_tag => thickness != :too_thick and not is_placing
      :mapped => scribbles[..i].all(above => above.tagging != :mapped)
      else => false
    }

    if can_count and line.length.counted != "" {
      tree = if line.tagging == :mapped { "2098" } else { "{untagged}{thickness.counted}" }
      tapes.push("{line.length.counted} m to {tree}")
    } else {
      size = if thickness == :blank { "" } else { " of {thickness.typed.trim()} cm" }
      tree = if line.tagging == :no_tag {
        "{untagged}{size}"
      } else {
        "{line.tagging.typed.trim()}"
      }

      tapes.push("left out: {line.length.typed.trim()} m to {tree}")
    }
  }

  tapes
}

fn line_for(scribble: Scribble, is_placing: Bool) -> Line {
  line = Line { distance: scribble.length.typed, tag: scribble.tagging.typed }
  if is_placing { return line }
  species = if scribble.is_hemlock { some(Species.hemlock) } else { none }
  Line { ..line, species, diameter: scribble.thickness.typed }
}

test "a record of any sheet has each line that has a distance, in order" (scribbles: Scribbles) {
  (usual, is_placing) = (Tolerances {}, each(false, true))
  var so_far = Census(), sheet = Sheet { diameter: "5.5" }
  unplaced = Entry { tag: 5_001, finding: :new_tree, diameter: 55 }
  expect so_far.record(unplaced)
  for line in scribbles { _ = sheet.add_line(line_for(line, is_placing)) }
  for (distance, tag) in sapling_tapes { _ = sheet.add_line(Line { distance, tag }) }

  if is_placing {
    expect so_far.place(unplaced, FreshTapes.of(sheet, unplaced.tag, so_far), usual)
  } else {
    reading = sheet.reading(so_far) else panic("it has a diameter")
    expect so_far.record(Entry.for_trunk(reading, 5_002, :new_tree, usual))
  }

  expect so_far.entries.last()?.tapes
    == (tapes_for(scribbles, is_placing) + [from_sapling]).join("; ")
}

// A tag hides the species and the diameter, so they're typed before it.
fn type_line(tab: BrowserTab, letter: Str, line: Scribble, is_placing: Bool) {
  tab.click("Add a neighbor")
  tab.type("Distance (m) to {letter}", line.length.typed)
  if not is_placing {
    tab.type("Diameter (cm) of {letter}", line.thickness.typed)
    if line.is_hemlock { tab.type("Species of {letter}", "hemlock") }
  }

  tab.type("Tag of {letter}", line.tagging.typed)
}

data Visit { practice: Census }

Visit is Json

fn saved_census(tab: BrowserTab, is_practice: Bool) -> Census {
  if is_practice {
    return json.decode<Visit>(tab.stored(:tab, "visit") else "").practice
  }

  json.decode<Census>(tab.stored(:unsent, "census") else "")
}

table Way   | button: Str {
  retagging | "Record as 2075"
  anyway    | "Record as 2075 anyway"
  new_tree  | "Record as a new tree"
  placing   | "Save its place"
  practice  | "Record as 2075"
}

test "however the page records a sheet, it saves each line that has a distance, in order" {
  set_time_limit(120s)
  way = each(Way.all)
  scribbles: Scribbles = [
    Scribble { length: :too_fine, tagging: :mapped, thickness: :plain, is_hemlock: true },
    Scribble { length: :blank, tagging: :unplaced, thickness: :blank, is_hemlock: false },
    Scribble { length: :padded, tagging: :no_tag, thickness: :too_thick, is_hemlock: true },
    Scribble { length: :plain, tagging: :unplaced, thickness: :blank, is_hemlock: false },
  ]
  tab = open_after_sapling(tapes: 2)
  if way == :practice { tab.click("Practice") }
  match way {
    :retagging | :practice => type_trunk(tab, "29.8", "beech", beech_tapes)
    :anyway => type_trunk(tab, "27.5", "beech", beech_tapes)
    :new_tree => type_sapling(tab)
    :placing => tape_afresh(tab, sapling_tapes)
  }

  for i, line in scribbles { type_line(tab, letters[3 + i], line, way == :placing) }

  tab.click(way.button)
  first = if way is :new_tree | :placing { from_sapling } else { from_beech }
  expect saved_census(tab, way == :practice).entries.last()?.tapes
    == (["{first}"] + tapes_for(scribbles, way == :placing)).join("; ")
}
