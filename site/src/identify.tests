// New trees as neighbors.
import test_tabs { BrowserTab, css }
import ./worker {
  downloaded_rows, offered, open_after_sapling, open_with_sapling, press_take_back, tape_tagged,
  tape_untagged, type_beech, type_sapling, type_trunk, verdict, whereabouts,
}

with test_tabs

test "a placed new tree is suggested, and a tape to it settles two candidates" {
  tab = open_after_sapling()
  type_beech(tab)
  expect offered(tab) == ["2075", "2080"]
  expect tab.texts(css(".advice h2")) == ["The tree tagged 5001"]
  expect tab.is_visible("Look for a beech, 5.5 cm in 2027.")
  expect tab.texts(css(".forecasts li")) == ["If it's 2075 3.72 m", "If it's 2080 2.83 m"]
  expect tab.has_text(css(".reason"), "at most one candidate")
  tab.click("Measure it")
  tab.click("Measure it")
  expect tab.value("Tag of B") == "5001" and tab.count(css(".neighbor")) == 2
  tab.type("Distance (m) to B", "3.72")
  expect verdict(tab) == "Only 2075 fits"
  expect tab.texts(css(".match")) == ["2341 at 4.36 m", "5001 at 3.72 m"]

  tab.click("Practice")
  tape_tagged(tab, "A", "3.72", "5001")
  expect tab.texts(css(".problem")) == ["The register has no such tag."]
}

test "an untagged neighbor can be a new tree that hasn't grown, but two can't be" {
  tab = open_after_sapling()
  type_beech(tab)
  tape_untagged(tab, "B", "3.72", "beech", "6.0")
  expect verdict(tab) == "Only 2075 fits" and tab.texts(css(".match"))[1] == "5001 at 3.72 m"
  tab.type("Diameter (cm) of B", "6.1")
  expect verdict(tab) == "No candidate fits"
  tab.type("Diameter (cm) of B", "6.0")
  tape_tagged(tab, "C", "3.72", "5001")
  expect verdict(tab) == "No candidate fits"
}

test "a new tree fits another species only if its own wasn't sure" {
  tab = open_with_sapling()
  is_sure = each(true, false)
  if not is_sure { tab.type("Likely species", "not sure") }
  tab.click("Record as a new tree")
  tab.click("Next trunk")
  type_beech(tab)
  expect tab.is_visible("Look for a new tree, 5.5 cm in 2027.") == not is_sure
  tape_untagged(tab, "B", "3.72", "hemlock", "5.5")
  expect verdict(tab) == if is_sure { "No candidate fits" } else { "Only 2075 fits" }
}

test "a new tree isn't a candidate at its own trunk, but is the first thing to check" {
  tab = open_after_sapling()
  type_sapling(tab)
  expect verdict(tab) == "No candidate fits"
  expect tab.texts(css(".doubts li")) == [
    "A tree that's already been found would fit. Check its tag and its record. It's 5001, a beech, 5.5 cm in 2027.",
  ]

  // A tape to it doesn't help to place another.
  tab.click("Clear")
  tab.click("Clear it")
  type_trunk(tab, "6.0", "hemlock", [("2.76", "2341"), ("3.72", "2098"), ("1.41", "5001")])
  expect whereabouts(tab) == "To place it, tape three tags from the 2022 register."
  tape_tagged(tab, "D", "4.36", "2077")
  expect whereabouts(tab) == "It stands 101.50 m east and 72.50 m north, in F4."
}

test "a new tree with no place is left out and isn't suggested, but its tag is read" {
  tab = open_after_sapling(tapes: 2)
  type_beech(tab)
  expect tab.texts(css(".advice h2")) == ["The tree tagged 2093"]
  tape_tagged(tab, "B", "3.72", "5001")
  expect tab.texts(css(".problem")) == ["That new tree has no place yet."]
  expect offered(tab) == ["2075", "2080"]
  tab.click("Record as 2075")
  expect downloaded_rows(tab)[1]
    == "2075,Retagged,29.8,beech,,4.40 m to 2341; left out: 3.72 m to 5001,2341; 5001,,,"
}

test "taking back a new tree takes its tag out of the other records, and frees it" {
  tab = open_after_sapling()
  type_beech(tab)
  tape_tagged(tab, "B", "3.72", "5001")
  tab.click("Record as 2075")
  press_take_back(tab, "5001")
  expect tab.is_visible("Its tag will no longer count as read in 2075's record.")
  tab.click("Take it back")
  expect downloaded_rows(tab)
    == ["2075,Retagged,29.8,beech,,4.40 m to 2341; 3.72 m to 5001,2341,,,"]

  tab.click("Identify a trunk")
  tab.click("Next trunk")
  type_sapling(tab)
  expect not tab.is_visible("Check first")
  tab.click("Record as a new tree")
  expect tab.texts(css(".outcome .tag")) == ["5001"]
}

test "a tab that missed a new tree being taken back doesn't leave its tag as read" {
  tab = open_after_sapling()
  type_beech(tab)
  tape_tagged(tab, "B", "3.72", "5001")
  tab.store(:unsent, "census", `{"entries":[]}`, is_heard: false)
  tab.click("Record as 2075")
  tab.click("Next trunk")

  // Or the next new tree would be refused, since its tag would count as found.
  type_sapling(tab)
  tab.click("Record as a new tree")
  expect tab.texts(css(".outcome .tag")) == ["5001"]
  expect downloaded_rows(tab)[0].ends_with("3.72 m to 5001,2341,,,")
}
