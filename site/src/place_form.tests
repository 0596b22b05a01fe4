import test_tabs { css }
import ./samples { from_sapling, sapling_tapes, three_tags }
import ./worker {
  downloaded_rows, find_in_register, offered, open_after_sapling, open_blank_sheet,
  open_with_sapling, record_giant, register_row, sapling_stands, tape_afresh, tape_tagged, totals,
  type_beech, type_sapling, type_trunk, verdict, whereabouts,
}

with test_tabs

const save = "Save its place"
const placed_row = "5001,New tree,5.5,beech,,{from_sapling},{three_tags},100.50,71.50,"

test "a new tree is placed from the register, and then counts on the sheet in hand" {
  tab = open_after_sapling(tapes: 2)
  type_beech(tab)
  tape_tagged(tab, "B", "3.72", "5001")
  expect offered(tab) == ["2075", "2080"]
  tape_afresh(tab, sapling_tapes)
  expect whereabouts(tab) == sapling_stands
  tab.click(save)
  expect tab.count(css("dialog")) == 0
  expect register_row(tab, "5001") == "5001|beech|F4|100.50|71.50||5.5|New tree"
  expect downloaded_rows(tab) == [placed_row]
  tab.click("Identify a trunk")
  expect verdict(tab) == "Only 2075 fits" and tab.count(css(".neighbor")) == 2
}

test "a place that can't be saved changes nothing, and can be saved once there's room" {
  tab = open_after_sapling(tapes: 2)
  before = tab.stored(:unsent, "census")
  tape_afresh(tab, sapling_tapes)
  tab.set_storage_full(true)
  tab.click(save)
  expect tab.has_text(css(".toast"), "couldn't be saved")
    and tab.stored(:unsent, "census") == before
  expect not tab.has_text(css("tbody"), "100.50")
  tab.set_storage_full(false)
  tab.click(save)
  expect downloaded_rows(tab) == [placed_row]
}

test "it gives the same four answers, and only a place can be saved" {
  tab = open_after_sapling()
  tape_afresh(tab, [])
  expect tab.value("Tag of A") == "" and tab.is_disabled(save)
  expect whereabouts(tab) == "To place it, tape three tags from the 2022 register."
  tab.click("Cancel")
  tape_afresh(tab, [("2.52", "2341"), ("3.29", "2098"), ("3.98", "2093")])
  expect whereabouts(tab).starts_with("It could stand in more") and tab.is_disabled(save)
  tab.type("Distance (m) to C", "9")
  expect whereabouts(tab) == "These tapes don't meet. Check them." and tab.is_disabled(save)
  tab.click("Cancel")
  expect downloaded_rows(tab) == [placed_row]
}

test "it goes by the worker's tolerance, which doesn't move a saved place" {
  tab = open_after_sapling()
  tab.click("Tolerances")
  tab.type("Tape and map error", "5")
  tape_afresh(tab, [("2.32", "2341"), ("2.98", "2077"), ("3.78", "2093")])
  expect whereabouts(tab) == "These tapes don't meet. Check them."
  tab.click("Cancel")
  expect downloaded_rows(tab) == [placed_row]
}

test "a new tree has nothing set aside, and is still placed by the worker's own tolerance" {
  tab = open_blank_sheet()
  tab.click("Tolerances")
  tab.type("Tape and map error", "5")
  type_trunk(tab, "5.5", "beech", [("2.32", "2341"), ("2.98", "2077"), ("3.78", "2093")])
  expect verdict(tab) == "No candidate fits" and not tab.is_visible("Check first")
  tab.click("Record as a new tree")
  expect tab.is_visible("It has no place yet.")
  tape_afresh(tab, [("2.52", "2341"), ("3.29", "2098"), ("3.98", "2093")])
  tab.click("Save its place")
  expect downloaded_rows(tab)[0].ends_with(",100.50,71.50,")
}

test "a placed tree can be moved, and every tag but its own is added to those it read" {
  tab = open_after_sapling()
  record_giant(tab)
  others: List<(Str, Str)> = [("", "2084"), ("1", "5001"), ("2", ""), ("3", "5002"), ("4", "9")]
  tape_afresh(tab, others + [("2.76", "2341"), ("3.72", "2098"), ("4.36", "2077")])
  expect tab.texts(css(".problem")) == [
    "Enter the distance, and this neighbor will count.",
    "That's this tree's own tag.",
    "Enter the tag, and this tape will count.",
    "That new tree has no place yet.",
    "The register has no such tag.",
  ]
  tab.click(save)
  left_out = "left out: 1 m to 5001; left out: 2 m to untagged tree; left out: 3 m to 5002; left out: 4 m to 9"
  expect downloaded_rows(tab) == [
    "5001,New tree,5.5,beech,,{left_out}; 2.76 m to 2341; 3.72 m to 2098; 4.36 m to 2077,{three_tags}; 2098; 2084; 5002,101.50,72.50,",
    "5002,New tree,150.0,,,,,,,",
  ]
  expect totals(tab) == ["2,400", "1,191", "1,209", "0", "2"]
}

test "the sheet that a tree was recorded on stays recorded once it's placed, and can be undone" {
  tab = open_with_sapling(tapes: 2)
  tab.click("Record as a new tree")
  other = if each(true, false) { tab } else { open_blank_sheet() }
  tape_afresh(other, sapling_tapes)
  other.click(save)
  tab.reload()
  expect tab.texts(css(".outcome .tag")) == ["5001"] and whereabouts(tab) == sapling_stands
  expect tab.count(css(".neighbor")) == 2
  tab.click("Undo")
  tab.click("Register")
  expect totals(tab) == ["2,400", "1,190", "1,210", "0", "0"]
}

test "so does one whose tree is placed twice, and Undo brings back its own tapes" {
  tab = open_with_sapling(tapes: 2)
  tab.click("Record as a new tree")
  tape_afresh(tab, sapling_tapes)
  tab.click(save)
  tape_afresh(tab, [("2.76", "2341"), ("3.72", "2098"), ("4.36", "2077")])
  tab.click(save)
  tab.reload()
  expect tab.has_text(css(".outcome"), "Hang tag 5001 on the trunk.")
  expect whereabouts(tab) == "It stands 101.50 m east and 72.50 m north, in F4."
  tapes = "2.76 m to 2341; 3.72 m to 2098; 4.36 m to 2077"
  expect downloaded_rows(tab)
    == ["5001,New tree,5.5,beech,,{tapes},{three_tags}; 2098,101.50,72.50,"]

  tab.click("Undo")
  fields = ["Distance (m) to A", "Tag of A", "Distance (m) to B", "Tag of B"]
  expect fields.map(field => tab.value(field)) == ["2.52", "2341", "2.98", "2077"]
  expect tab.count(css(".neighbor")) == 2 and verdict(tab) == "No candidate fits"
  tab.click("Register")
  expect totals(tab) == ["2,400", "1,190", "1,210", "0", "0"]
}

test "a place isn't given to another tree that got the tag while the form was open" {
  (first, second) = (open_blank_sheet(), open_blank_sheet())
  type_sapling(first, tapes: 2)
  first.click("Record as a new tree")
  tape_afresh(second, sapling_tapes)
  first.click("Undo")
  first.click("Remove B")
  first.click("Remove A")
  tape_tagged(first, "A", "0.1", "2093")
  first.click("Record as a new tree")
  second.click(save)
  expect second.has_text(css(".toast"), "5001's record has just been taken back.")
  expect downloaded_rows(second) == ["5001,New tree,5.5,beech,,0.10 m to 2093,2093,,,"]
}

test "only a new tree has Place it" {
  tab = open_after_sapling()
  type_beech(tab)
  tab.click("Record as 2075")
  find_in_register(tab, "2075")
  expect tab.texts(css("tbody button")) == ["Take back"]
  find_in_register(tab, "5001")
  expect tab.texts(css("tbody button")) == ["Place it", "Take back"]
}
