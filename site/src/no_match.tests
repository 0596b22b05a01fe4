// What the page says when no candidate fits: what to check first, and where the trunk stands.
import test_tabs { BrowserTab, css }
import ./samples { beech_tapes }
import ./worker {
  its_2075, mark_found, offered, open_after_sapling, open_blank_sheet, open_with_beech,
  open_with_sapling, open_with_trunk, open_with_twins, sapling_stands, take_back, tape_tagged,
  to_check, type_sapling, type_trunk, verdict, whereabouts,
}

with test_tabs

test "when nothing fits, the page says which entry to check" {
  tab = open_with_beech()
  tab.click("Add a neighbor")
  tape_tagged(tab, "B", "4.4", "2341")
  tape_tagged(tab, "C", "8.4", "2087")
  expect verdict(tab) == "No candidate fits"
  expect to_check(tab) == ["A stem would fit without neighbor C. 2 stems would."]
  expect tab.has_text(css(".no-match"), "that crew missed it")
  tab.type("Diameter (cm)", "6")
  expect tab.count(css(".doubts li")) == 0
  expect tab.has_text(css(".no-match"), "could have grown past the register's 5.0 cm minimum")
}

test "a slip in the diameter is named as one to check" {
  tab = open_with_trunk("29.8", "beech", beech_tapes[..2] + [("4.5", "2093")])
  expect verdict(tab) == "Only 2075 fits"

  // These are its digits swapped, and its girth.
  tab.type("Diameter (cm)", each("92.8", "93.6"))
  expect verdict(tab) == "No candidate fits"
  expect to_check(tab) == ["A stem of another diameter would fit. {its_2075}"]
}

test "a misread tag that rules out the only candidate is named as one to check" {
  tab = open_with_beech()
  tape_tagged(tab, "A", "0.8", "2077")
  tape_tagged(tab, "B", "", "2075")
  expect verdict(tab) == "No candidate fits"
  expect to_check(tab).has("A stem would fit without the neighbor tagged 2075. {its_2075}")
}

test "a stem that's been found gives no reason to check an entry" {
  tab = open_with_trunk("29.8", "hemlock", [("0.8", "2077"), ("4.4", "2341")])
  expect to_check(tab) == ["A stem of another species would fit. {its_2075}"]

  other = open_with_beech()
  other.click("Record as 2075")
  expect tab.count(css(".doubts li")) == 0 and tab.has_text(css(".no-match"), "Nothing fits even")
}

test "the entries to check go by the worker's own tolerances" {
  // 2075 is 80 cm from 2077, so this tape is 70 cm out.
  tab = open_with_beech()
  tape_tagged(tab, "A", "0.1", "2077")
  wider = "A stem would fit with wider tolerances."
  expect verdict(tab) == "No candidate fits" and not tab.has_text(css(".no-match"), wider)
  tab.click("Tolerances")
  tab.type("Tape and map error", "40")
  expect to_check(tab).has("{wider} {its_2075}")
}

const found_line = "A tree that's already been found would fit. Check its tag and its record."

const found_2080 = "{found_line} It's 2080, a beech, 28.1 cm in 2022."

fn type_2080(tab: BrowserTab) {
  type_trunk(tab, "29.2", "beech", [("4.29", "2341"), ("1.28", "2077"), ("3.14", "2093")])
}

test "a stem whose tag went to the wrong trunk is a reason to check, at its own trunk" {
  tab = open_with_twins()
  tab.click("Record as 2080")
  tab.click("Next trunk")
  type_2080(tab)
  expect verdict(tab) == "No candidate fits" and to_check(tab) == [found_2080]
  expect offered(tab).is_empty() and tab.count(css(".map .marker")) == 0
  expect tab.texts(css(".findings button")) == ["Record as a new tree"]
  expect tab.has_text(css(".verdict"), "may be a new tree")
    and tab.is_visible("Record as a new tree")

  take_back(tab, "2080")
  tab.click("Identify a trunk")
  expect verdict(tab) == "Only 2080 fits" and not tab.is_visible(found_2080)
}

test "so is a stem that the crew found, and the trunk can still be recorded as new" {
  tab = open_with_trunk("13.5", "white pine", [("3.6", "2341"), ("4.4", "2093"), ("4.76", "2098")])
  expect verdict(tab) == "No candidate fits"
  expect to_check(tab) == ["{found_line} It's 2077, a white pine, 12.3 cm in 2022."]
  tab.click("Record as a new tree")
  expect tab.texts(css(".outcome .tag")) == ["5001"]
}

test "so is a stem that was found in practice, but only there" {
  tab = test_tabs.open_tab("/")
  tab.press_in("Tape red maple 2341", "enter")
  tab.click("Record as 2080")
  tab.click("Next trunk")
  type_2080(tab)
  expect verdict(tab) == "No candidate fits" and to_check(tab) == [found_2080]
  tab.click("My own trunk")
  type_2080(tab)
  expect verdict(tab) == "Only 2080 fits"
}

test "a new tree isn't a candidate at its own trunk, but is the first thing to check" {
  tab = open_after_sapling()
  type_sapling(tab)
  expect verdict(tab) == "No candidate fits"
  expect tab.texts(css(".doubts li")) == [
    "A tree that's already been found would fit. Check its tag and its record. It's 5001, a beech, 5.5 cm in 2027.",
  ]

  // A tape to it doesn't help to place another.
  tab.click("Clear")
  tab.click("Clear it")
  type_trunk(tab, "6.0", "hemlock", [("2.76", "2341"), ("3.72", "2098"), ("1.41", "5001")])
  expect whereabouts(tab) == "To place it, tape three tags from the 2022 register."
  tape_tagged(tab, "D", "4.36", "2077")
  expect whereabouts(tab) == "It stands 101.50 m east and 72.50 m north, in F4."
}

test "a line names its stem if it has just one, and otherwise counts them" {
  tab = open_with_trunk("27.5", "beech", beech_tapes[..1])
  expect to_check(tab) == [
    "A stem would fit without neighbor A. 9 stems would.",
    "A stem of another diameter would fit. 2 stems would.",
    "A stem would fit with wider tolerances. It's 2080, a beech, 28.1 cm in 2022.",
  ]
  expect tab.texts(css(".doubts button")) == ["Record as 2080 anyway"]
  expect tab.count(css(".doubts li:last-child button")) == 1 and verdict(tab) == "No candidate fits"
  expect offered(tab).is_empty() and tab.count(css(".map .marker, .map .marked")) == 0
}

test "a count can be every missing stem, and doesn't look like a tag" {
  tab = open_blank_sheet()
  tab.type("Diameter (cm)", "300")
  expect to_check(tab) == ["A stem of another diameter would fit. 1,210 stems would."]
}

test "found trees are counted too" {
  tab = open_with_twins()
  for tag in ["2075", "2080"] { mark_found(tab, tag) }

  tab.click("Identify a trunk")
  expect to_check(tab)[0] == "{found_line} 2 stems would."
}

test "a trunk that no stem would fit has nothing to check" {
  tab = open_with_sapling()
  expect verdict(tab) == "No candidate fits" and not tab.is_visible("Check first")
}

test "a trunk is placed once three tapes meet" {
  tab = open_with_sapling(tapes: 2)
  expect whereabouts(tab) == "To place it, tape three tags from the 2022 register."
  tape_tagged(tab, "C", "5.98", "2093")
  expect whereabouts(tab) == "These tapes don't meet. Check them."
  expect tab.count(css(".map .place-mark")) == 0
  tab.type("Distance (m) to C", "3.98")
  expect verdict(tab) == "No candidate fits" and whereabouts(tab) == sapling_stands
  expect tab.count(css(".map .place-mark")) == 1

  tab.type("Distance (m) to A", "2.7")
  tab.type("Distance (m) to B", "2.9")
  tab.type("Distance (m) to C", "3.8")
  expect whereabouts(tab) == "It stands 100.30 m east and 71.50 m north, in F4."
}

test "tags that are nearly in a line leave it in more than one place" {
  tab = open_with_trunk("5.5", "beech", [("2.52", "2341"), ("3.29", "2098"), ("3.98", "2093")])
  expect whereabouts(tab)
    == "It could stand in more than one place. Tape another tag, off to one side."
  expect tab.count(css(".map .place-mark")) == 0
  tape_tagged(tab, "D", "2.98", "2077")
  expect whereabouts(tab) == sapling_stands
}

test "placing goes by the worker's own tolerance" {
  tab = open_with_trunk("5.5", "beech", [("2.32", "2341"), ("2.98", "2077"), ("3.78", "2093")])
  expect whereabouts(tab).starts_with("It stands")
  tab.click("Tolerances")
  tab.type("Tape and map error", "5")
  expect whereabouts(tab) == "These tapes don't meet. Check them."
}

test "a trunk that has a candidate isn't placed" {
  tab = open_blank_sheet()
  type_2080(tab)
  expect verdict(tab) == "Only 2080 fits"
  expect whereabouts(tab) == "" and tab.count(css(".map .place-mark")) == 0
}
