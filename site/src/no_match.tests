// When no candidate fits: what to check first, recording a stem anyway, and where the trunk stands.
import test_tabs { BrowserTab, css }
import ./samples { beech_tapes, from_beech, sapling_tapes, three_tags }
import ./worker {
  anyway, downloaded_rows, find_in_register, its_2075, mark_found, offered, open_after_sapling,
  open_blank_sheet, open_with_beech, open_with_sapling, open_with_trunk, open_with_twins,
  register_row, sapling_stands, take_back, tape_tagged, tape_untagged, to_check, totals,
  type_sapling, type_trunk, verdict, whereabouts,
}

with test_tabs

test "when nothing fits, the page says which entry to check" {
  tab = open_with_beech()
  tab.click("Add a neighbor")
  tape_tagged(tab, "B", "4.4", "2341")
  tape_tagged(tab, "C", "8.4", "2087")
  expect verdict(tab) == "No candidate fits"
  expect to_check(tab) == ["A stem would fit without neighbor C. 2 stems would."]
  expect tab.has_text(css(".no-match"), "that crew missed it")
  tab.type("Diameter (cm)", "6")
  expect tab.count(css(".doubts li")) == 0
  expect tab.has_text(css(".no-match"), "could have grown past the register's 5.0 cm minimum")
}

test "a slip in the diameter is named as one to check" {
  tab = open_with_trunk("29.8", "beech", beech_tapes[..2] + [("4.5", "2093")])
  expect verdict(tab) == "Only 2075 fits"

  // These are its digits swapped, and its girth.
  tab.type("Diameter (cm)", each("92.8", "93.6"))
  expect verdict(tab) == "No candidate fits"
  expect to_check(tab) == ["A stem of another diameter would fit. {its_2075}"]
}

test "a misread tag that rules out the only candidate is named as one to check" {
  tab = open_with_beech()
  tape_tagged(tab, "A", "0.8", "2077")
  tape_tagged(tab, "B", "", "2075")
  expect verdict(tab) == "No candidate fits"
  expect to_check(tab).has("A stem would fit without the neighbor tagged 2075. {its_2075}")
}

test "a stem that's been found gives no reason to check an entry" {
  tab = open_with_trunk("29.8", "hemlock", [("0.8", "2077"), ("4.4", "2341")])
  expect to_check(tab) == ["A stem of another species would fit. {its_2075}"]

  other = open_with_beech()
  other.click("Record as 2075")
  expect tab.count(css(".doubts li")) == 0 and tab.has_text(css(".no-match"), "Nothing fits even")
}

test "the entries to check go by the worker's own tolerances" {
  // 2075 is 80 cm from 2077, so this tape is 70 cm out.
  tab = open_with_beech()
  tape_tagged(tab, "A", "0.1", "2077")
  wider = "A stem would fit with wider tolerances."
  expect verdict(tab) == "No candidate fits" and not tab.has_text(css(".no-match"), wider)
  tab.click("Tolerances")
  tab.type("Tape and map error", "40")
  expect to_check(tab).has("{wider} {its_2075}")
}

const found_line = "A tree that's already been found would fit. Check its tag and its record."

const found_2080 = "{found_line} It's 2080, a beech, 28.1 cm in 2022."

fn type_2080(tab: BrowserTab) {
  type_trunk(tab, "29.2", "beech", [("4.29", "2341"), ("1.28", "2077"), ("3.14", "2093")])
}

test "a stem whose tag went to the wrong trunk is a reason to check, at its own trunk" {
  tab = open_with_twins()
  tab.click("Record as 2080")
  tab.click("Next trunk")
  type_2080(tab)
  expect verdict(tab) == "No candidate fits" and to_check(tab) == [found_2080]
  expect offered(tab).is_empty() and tab.count(css(".map .marker")) == 0
  expect tab.texts(css(".findings button")) == ["Record as a new tree"]
  expect tab.has_text(css(".verdict"), "may be a new tree")
    and tab.is_visible("Record as a new tree")

  take_back(tab, "2080")
  tab.click("Identify a trunk")
  expect verdict(tab) == "Only 2080 fits" and not tab.is_visible(found_2080)
}

test "so is a stem that the crew found, and the trunk can still be recorded as new" {
  tab = open_with_trunk("13.5", "white pine", [("3.6", "2341"), ("4.4", "2093"), ("4.76", "2098")])
  expect verdict(tab) == "No candidate fits"
  expect to_check(tab) == ["{found_line} It's 2077, a white pine, 12.3 cm in 2022."]
  tab.click("Record as a new tree")
  expect tab.texts(css(".outcome .tag")) == ["5001"]
}

test "so is a stem that was found in practice, but only there" {
  tab = test_tabs.open_tab("/")
  tab.press_in("Tape red maple 2341", "enter")
  tab.click("Record as 2080")
  tab.click("Next trunk")
  type_2080(tab)
  expect verdict(tab) == "No candidate fits" and to_check(tab) == [found_2080]
  tab.click("My own trunk")
  type_2080(tab)
  expect verdict(tab) == "Only 2080 fits"
}

test "a new tree isn't a candidate at its own trunk, but is the first thing to check" {
  tab = open_after_sapling()
  type_sapling(tab)
  expect verdict(tab) == "No candidate fits"
  expect tab.texts(css(".doubts li")) == [
    "A tree that's already been found would fit. Check its tag and its record. It's 5001, a beech, 5.5 cm in 2027.",
  ]

  // A tape to it doesn't help to place another.
  tab.click("Clear")
  tab.click("Clear it")
  type_trunk(tab, "6.0", "hemlock", [("2.76", "2341"), ("3.72", "2098"), ("1.41", "5001")])
  expect whereabouts(tab) == "To place it, tape three tags from the 2022 register."
  tape_tagged(tab, "D", "4.36", "2077")
  expect whereabouts(tab) == "It stands 101.50 m east and 72.50 m north, in F4."
}

test "a line names its stem if it has just one, and otherwise counts them" {
  tab = open_with_trunk("27.5", "beech", beech_tapes[..1])
  expect to_check(tab) == [
    "A stem would fit without neighbor A. 9 stems would.",
    "A stem of another diameter would fit. 2 stems would.",
    "A stem would fit with wider tolerances. It's 2080, a beech, 28.1 cm in 2022.",
  ]
  expect tab.texts(css(".doubts button")) == ["Record as 2080 anyway"]
  expect tab.count(css(".doubts li:last-child button")) == 1 and verdict(tab) == "No candidate fits"
  expect offered(tab).is_empty() and tab.count(css(".map .marker, .map .marked")) == 0
}

test "a count can be every missing stem, and doesn't look like a tag" {
  tab = open_blank_sheet()
  tab.type("Diameter (cm)", "300")
  expect to_check(tab) == ["A stem of another diameter would fit. 1,210 stems would."]
}

test "found trees are counted too" {
  tab = open_with_twins()
  for tag in ["2075", "2080"] { mark_found(tab, tag) }

  tab.click("Identify a trunk")
  expect to_check(tab)[0] == "{found_line} 2 stems would."
}

test "a trunk that no stem would fit has nothing to check" {
  tab = open_with_sapling()
  expect verdict(tab) == "No candidate fits" and not tab.is_visible("Check first")
}

fn row_with(tape_c: Str, tags: Str, set_aside: Str) -> Text {
  tapes = "4.40 m to 2341; 0.80 m to 2077; {tape_c} m to 2093"
  "2075,Retagged,29.8,beech,,{tapes},{tags},,,{set_aside}"
}

test "a beech that has shrunk is recorded with its true diameter, and can be taken back" {
  tab = open_with_trunk("27.5", "beech", beech_tapes)
  line = "A stem of another diameter would fit. {its_2075}"
  expect verdict(tab) == "No candidate fits" and offered(tab).is_empty() and to_check(tab) == [line]
  tab.click(anyway)
  expect tab.is_visible("Recorded as 2075")
  tab.reload()
  expect tab.is_visible("Recorded as 2075")
  find_in_register(tab, "2075")
  expect totals(tab) == ["2,400", "1,191", "1,209", "1", "0"]
  expect downloaded_rows(tab) == ["2075,Retagged,27.5,beech,,{from_beech},{three_tags},,,diameter"]

  take_back(tab, "2075")
  expect totals(tab) == ["2,400", "1,190", "1,210", "0", "0"]
  tab.click("Identify a trunk")
  expect to_check(tab) == [line]
}

test "a tape that's set aside stays in the record, and Undo brings back the sheet and the line" {
  tab = open_with_trunk("29.8", "beech", beech_tapes[..2] + [("5.53", "2093")])
  line = "A stem would fit without neighbor C. {its_2075}"
  expect to_check(tab) == [line]
  tab.click(anyway)
  expect downloaded_rows(tab) == [row_with("5.53", "2341; 2077", "5.53 m to 2093")]
  tab.click("Undo")
  expect to_check(tab) == [line] and tab.value("Distance (m) to C") == "5.53"
  tab.type("Distance (m) to C", "4.53")
  tab.click("Record as 2075")
  expect downloaded_rows(tab) == [row_with("4.53", three_tags, "")]
}

test "two lines that name one stem each set aside their own entry, and leave the tolerances" {
  tab = open_with_trunk("29.8", "beech", beech_tapes[..2] + [("4.98", "2093")])
  expect to_check(tab) == [
    "A stem would fit without neighbor C. {its_2075}",
    "A stem would fit with wider tolerances. {its_2075}",
  ]
  expect tab.texts(css(".doubts button")) == [anyway, anyway]
  (line, tags, set_aside) = each((1, "2341; 2077", "4.98 m to 2093"), (2, three_tags, "tolerances"))
  tab.click(css(".doubts li:nth-child({line}) button"))
  expect downloaded_rows(tab) == [row_with("4.98", tags, set_aside)]
  tab.click("Undo")
  tab.click("Tolerances")
  sliders = ["Tape and map error", "Diameter error", "Growth allowed"]
  expect sliders.map(slider => tab.value(slider)) == ["30", "5", "100"]
}

test "a species that's set aside is in the download, and the register keeps its own" {
  tab = open_with_trunk("29.8", "red oak", beech_tapes)
  expect to_check(tab) == ["A stem of another species would fit. {its_2075}"]
  tab.click(anyway)
  expect register_row(tab, "2075") == "2075|beech|E4|98.35|68.46|28.7|29.8|Retagged"
  expect downloaded_rows(tab) == ["2075,Retagged,29.8,red oak,,{from_beech},{three_tags},,,species"]
}

test "so is a quadrat" {
  tab = open_with_trunk("29.8", "beech", beech_tapes)
  tab.type("Quadrat", "E2")
  expect to_check(tab) == ["A stem in another quadrat would fit. {its_2075}"]
  tab.click(anyway)
  expect register_row(tab, "2075") == "2075|beech|E4|98.35|68.46|28.7|29.8|Retagged"
  expect downloaded_rows(tab) == ["2075,Retagged,29.8,beech,E2,{from_beech},{three_tags},,,quadrat"]
}

test "an untagged neighbor can be set aside, and nothing changes until that's saved" {
  tab = open_with_trunk("29.8", "beech", beech_tapes)
  tape_untagged(tab, "D", "2", "hemlock", "5.5")
  line = "A stem would fit without neighbor D. {its_2075}"
  expect to_check(tab) == [line]
  tab.set_storage_full(true)
  tab.click(anyway)
  expect tab.has_text(css(".toast"), "couldn't be saved")
  expect to_check(tab) == [line] and tab.stored(:unsent, "census") is none

  tab.set_storage_full(false)
  tab.click(anyway)
  hemlock = "2.00 m to untagged hemlock of 5.5 cm"
  expect downloaded_rows(tab)
    == ["2075,Retagged,29.8,beech,,{from_beech}; {hemlock},{three_tags},,,{hemlock}"]
}

test "the right tape is set aside when a line above it is left out" {
  tab = open_with_trunk("29.8", "beech", [
    ("", "2084"), ("5.53", "2093"), ("4.4", "2341"), ("0.8", "2077"),
  ])
  expect to_check(tab) == ["A stem would fit without neighbor B. {its_2075}"]
  tab.click(anyway)
  expect downloaded_rows(tab)[0].ends_with(",2341; 2077; 2084,,,5.53 m to 2093")
}

test "practice records anyway in its own census" {
  tab = test_tabs.open_tab("/")
  tab.press_in("Tape red maple 2341", "enter")
  tab.press_in("Tape white pine 2093", "enter")
  tab.type("Diameter (cm)", "27.5")
  expect to_check(tab).has("A stem of another diameter would fit. {its_2075}")
  tab.click(anyway)
  expect tab.is_visible("That's right.")
  expect tab.is_visible("Practice only: this isn't in your records.")
  tab.click("Register")
  expect totals(tab) == ["2,400", "1,190", "1,210", "0", "0"]
}

test "a stem whose tag was read on a neighbor is named, but can't be recorded" {
  (distance, neighbor) = each(("", "the neighbor tagged 2075"), ("1.45", "neighbor D"))
  tab = open_with_trunk("29.8", "beech", beech_tapes + [(distance, "2075")])
  expect to_check(tab) == ["A stem would fit without {neighbor}. {its_2075}"]
  expect tab.texts(css(".findings button")) == ["Record as a new tree"]
}

test "two tabs can't both record one stem anyway, even if one missed the other's record" {
  (first, second) =
    (open_with_trunk("27.5", "beech", beech_tapes), open_with_trunk("29.8", "red oak", beech_tapes))
  first.click(anyway)
  expect not second.is_visible(anyway)
  saved = first.stored(:unsent, "census")
  first.click("Undo")
  second.store(:unsent, "census", saved, is_heard: false)
  second.click(anyway)
  expect second.has_text(css(".toast"), "2075 has just been recorded for another trunk.")
  expect second.stored(:unsent, "census") == saved
}

test "wider tolerances allow look-alikes, and leave the worker's own setting off" {
  tab = open_blank_sheet()
  tab.click("Tolerances")
  tab.type("Tape and map error", "10")
  tab.click("Allow look-alike species")
  type_trunk(tab, "13.4", "sugar maple", [("7.98", "2042"), ("7.91", "2077"), ("8.39", "2082")])
  expect to_check(tab)
    == ["A stem would fit with wider tolerances. It's 2058, a red maple, 12.4 cm in 2022."]
  tab.click("Record as 2058 anyway")
  expect not tab.is_checked("Allow look-alike species")
  tapes = "7.98 m to 2042; 7.91 m to 2077; 8.39 m to 2082"
  expect downloaded_rows(tab)
    == ["2058,Retagged,13.4,sugar maple,,{tapes},2042; 2077; 2082,,,tolerances"]
}

test "a trunk is placed once three tapes meet" {
  tab = open_with_sapling(tapes: 2)
  expect whereabouts(tab) == "To place it, tape three tags from the 2022 register."
  tape_tagged(tab, "C", "5.98", "2093")
  expect whereabouts(tab) == "These tapes don't meet. Check them."
  expect tab.count(css(".map .place-mark")) == 0
  tab.type("Distance (m) to C", "3.98")
  expect verdict(tab) == "No candidate fits" and whereabouts(tab) == sapling_stands
  expect tab.count(css(".map .place-mark")) == 1

  tab.type("Distance (m) to A", "2.7")
  tab.type("Distance (m) to B", "2.9")
  tab.type("Distance (m) to C", "3.8")
  expect whereabouts(tab) == "It stands 100.30 m east and 71.50 m north, in F4."
}

test "a trunk under 5 cm is placed, but can't be recorded as a new tree" {
  tab = open_with_trunk("4.9", "beech", sapling_tapes)
  expect verdict(tab) == "No candidate fits" and whereabouts(tab) == sapling_stands
  expect tab.is_visible("At 4.9 cm, it's still under the 5.0 cm at which trees enter the register.")
  expect not tab.is_visible("Record as a new tree")
  tab.type("Diameter (cm)", "5.0")
  expect tab.is_visible("Record as a new tree")
}

test "tags that are nearly in a line leave it in more than one place" {
  tab = open_with_trunk("5.5", "beech", [("2.52", "2341"), ("3.29", "2098"), ("3.98", "2093")])
  expect whereabouts(tab)
    == "It could stand in more than one place. Tape another tag, off to one side."
  expect tab.count(css(".map .place-mark")) == 0
  tape_tagged(tab, "D", "2.98", "2077")
  expect whereabouts(tab) == sapling_stands
}

test "placing goes by the worker's own tolerance" {
  tab = open_with_trunk("5.5", "beech", [("2.32", "2341"), ("2.98", "2077"), ("3.78", "2093")])
  expect whereabouts(tab).starts_with("It stands")
  tab.click("Tolerances")
  tab.type("Tape and map error", "5")
  expect whereabouts(tab) == "These tapes don't meet. Check them."
}

test "a trunk that has a candidate isn't placed" {
  tab = open_blank_sheet()
  type_2080(tab)
  expect verdict(tab) == "Only 2080 fits"
  expect whereabouts(tab) == "" and tab.count(css(".map .place-mark")) == 0
}
