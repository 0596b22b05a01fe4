import test_tabs { BrowserTab, css }
import ./worker {
  find_in_register, offered, open_blank_sheet, open_with_twins, tape_tagged, verdict,
}

with test_tabs

const found_line = "A tree that's already been found would fit. Check its tag and its record."

fn to_check(tab: BrowserTab) -> List<Text> { tab.texts(css(".doubts li")) }

fn type_trunk(tab: BrowserTab, diameter: Str, species: Str, tapes: [(Str, Str)]) {
  tab.type("Diameter (cm)", diameter)
  tab.type("Likely species", species)
  for i, (distance, tag) in tapes { tape_tagged(tab, ["A", "B", "C"][i], distance, tag) }
}

fn type_2080(tab: BrowserTab) {
  type_trunk(tab, "29.2", "beech", [("4.29", "2341"), ("1.28", "2077"), ("3.14", "2093")])
}

test "a stem whose tag went to the wrong trunk is a reason to check, at its own trunk" {
  tab = open_with_twins()
  tab.click("Record as 2080")
  tab.click("Next trunk")
  type_2080(tab)
  expect verdict(tab) == "No candidate fits" and to_check(tab) == [found_line]
  expect offered(tab).is_empty() and tab.count(css(".map .marker")) == 0
  expect not tab.has_text(css(".findings"), "2080")
  expect tab.has_text(css(".verdict"), "may be a new tree")
    and tab.is_visible("Record as a new tree")

  find_in_register(tab, "2080")
  tab.click("Take back 2080")
  tab.click("Take it back")
  tab.click("Identify a trunk")
  expect verdict(tab) == "Only 2080 fits" and not tab.is_visible(found_line)
}

test "so is a stem that the crew found, and the trunk can still be recorded as new" {
  tab = open_blank_sheet()
  type_trunk(tab, "13.5", "white pine", [("3.6", "2341"), ("4.4", "2093"), ("4.76", "2098")])
  expect verdict(tab) == "No candidate fits" and to_check(tab) == [found_line]
  tab.click("Record as a new tree")
  expect tab.texts(css(".outcome .tag")) == ["5001"]
}

test "so is a stem that was found in practice, but only there" {
  tab = test_tabs.open_tab("/")
  tab.press_in("Tape red maple 2341", "enter")
  tab.click("Record as 2080")
  tab.click("Next trunk")
  type_2080(tab)
  expect verdict(tab) == "No candidate fits" and to_check(tab) == [found_line]
  tab.click("My own trunk")
  type_2080(tab)
  expect verdict(tab) == "Only 2080 fits"
}

test "a trunk that no stem would fit has nothing to check" {
  tab = open_blank_sheet()
  type_trunk(tab, "5.5", "beech", [("2.52", "2341"), ("2.98", "2077"), ("3.98", "2093")])
  expect verdict(tab) == "No candidate fits" and not tab.is_visible("Check first")
}
