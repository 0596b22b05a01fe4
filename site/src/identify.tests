// The screen on which a trunk is identified: its sheet, its verdict and its candidates.
import test_tabs { css }
import ./worker {
  downloaded_rows, offered, open_after_sapling, open_blank_sheet, open_with_beech,
  open_with_sapling, open_with_trunk, open_with_twins, suggestion, tape_tagged, tape_untagged,
  tape_white_oak, type_beech, verdict,
}

with test_tabs

test "a diameter, a species and two tapes narrow the register to one stem" {
  tab = open_blank_sheet()
  expect verdict(tab) == "Start with the diameter"
  tab.type("Diameter (cm)", "29.8")
  expect verdict(tab) == "72 candidates fit"
  tab.type("Likely species", "beech")
  expect verdict(tab) == "12 candidates fit"
  tape_tagged(tab, "A", "4.4", "2341")
  expect offered(tab) == ["2075", "2080"]
  tape_white_oak(tab, "B")
  expect verdict(tab) == "Only 2075 fits" and tab.is_visible("It agrees with both tapes.")
  expect tab.texts(css(".candidate header p > *")) == ["beech in E4", "was 28.7 cm, up 1.1 cm"]
  expect tab.texts(css(".match")) == ["2341 at 4.36 m", "2086 at 4.18 m"]
  expect tab.texts(css(".matches small")) == ["4 cm off", "2 cm off"]

  tab.click("Remove A")
  expect offered(tab) == ["2075", "2072"]
  expect tab.texts(css(".matches .letter")) == ["B", "B"]
}

test "every candidate can be listed, and a quadrat narrows them" {
  tab = open_with_beech()
  tab.click("Show more (6 left)")
  expect offered(tab).sorted().join(" ")
    == "2072 2074 2075 2079 2080 2143 2223 2344 2654 2901 3134 3200"
  tab.type("Quadrat", "E4")
  expect offered(tab).sorted() == ["2072", "2074", "2075", "2079", "2080"]
}

test "one recorded oak can't stand for two neighbors, so the page raises a new tree" {
  tab = open_with_beech()
  tape_white_oak(tab, "A")
  tape_white_oak(tab, "B")
  expect verdict(tab) == "No candidate fits" and offered(tab).is_empty()
  expect tab.has_text(css(".verdict"), "may be a new tree")
}

test "a half-filled or mistaken neighbor is left out, and the page says so" {
  tab = open_with_beech()
  tab.click("Add a neighbor")
  expect tab.is_focused("Distance (m) to A")
  tape_tagged(tab, "B", "4.4", "9341")
  expect verdict(tab) == "12 candidates fit"
  expect tab.is_visible("The register has no such tag.")
  expect tab.is_visible("The search leaves out A and B for now.")
  tab.type("Diameter (cm)", "29..8")
  expect verdict(tab) == "Start with the diameter" and offered(tab).is_empty()
  expect tab.has_text(css(".sheet"), "The diameter has to be")
}

test "a neighbor whose tag was read isn't offered, even before it has a distance" {
  tab = open_with_twins()
  tape_tagged(tab, "B", "", "2080")
  expect offered(tab) == ["2075"]
  expect tab.texts(css(".left-out"))
    == ["The search leaves out B for now.", "2080 can't be this trunk, since its tag was read."]
  tab.type("Distance (m) to B", "145")
  expect offered(tab) == ["2075"]
  tab.click("Remove B")
  expect offered(tab) == ["2075", "2080"]
}

test "a line is left out if one above has its tag, even one with no distance" {
  tab = open_with_trunk("29.8", "beech", [("", "2341"), ("4.4", "2341")])
  expect tab.texts(css("[aria-label='Neighbor B'] .problem"))
    == ["Another neighbor already has that tag."]
  expect verdict(tab) == "12 candidates fit"
  expect tab.is_visible("The search leaves out A and B for now.")
  tab.click("Record as 2075")
  expect downloaded_rows(tab) == ["2075,Retagged,29.8,beech,,left out: 4.4 m to 2341,2341,,,"]
}

test "the tolerances can be tightened and put back" {
  tab = open_with_twins()
  tab.click("Tolerances")
  tab.type("Tape and map error", "10")
  expect verdict(tab) == "Only 2075 fits" and tab.has_text(css(".verdict"), "could be chance")
  tab.type("Growth allowed", "0")
  expect verdict(tab) == "No candidate fits"
  tab.type("Diameter error", "11")
  expect verdict(tab) == "Only 2075 fits"
  tab.click("Use the usual tolerances")
  expect offered(tab) == ["2075", "2080"]
}

test "look-alike species are offered only while the worker allows them" {
  tab = open_with_trunk("40", "red maple", [])
  expect verdict(tab) == "17 candidates fit"
  tab.click("Tolerances")
  tab.click("Allow look-alike species")
  expect offered(tab).sorted() == ["1660", "1856", "2786", "3038"]
}

test "an untagged neighbor can be a new tree that hasn't grown, but two can't be" {
  tab = open_after_sapling()
  type_beech(tab)
  tape_untagged(tab, "B", "3.72", "beech", "6.0")
  expect verdict(tab) == "Only 2075 fits" and tab.texts(css(".match"))[1] == "5001 at 3.72 m"
  tab.type("Diameter (cm) of B", "6.1")
  expect verdict(tab) == "No candidate fits"
  tab.type("Diameter (cm) of B", "6.0")
  tape_tagged(tab, "C", "3.72", "5001")
  expect verdict(tab) == "No candidate fits"
}

test "a new tree fits another species only if its own wasn't sure" {
  tab = open_with_sapling()
  is_sure = each(true, false)
  if not is_sure { tab.type("Likely species", "not sure") }
  tab.click("Record as a new tree")
  tab.click("Next trunk")
  type_beech(tab)
  expect tab.is_visible("Look for a new tree, 5.5 cm in 2027.") == not is_sure
  tape_untagged(tab, "B", "3.72", "hemlock", "5.5")
  expect verdict(tab) == if is_sure { "No candidate fits" } else { "Only 2075 fits" }
}

test "a new tree with no place is left out and isn't suggested, but its tag is read" {
  tab = open_after_sapling(tapes: 2)
  type_beech(tab)
  expect suggestion(tab) == "The tree tagged 2093"
  tape_tagged(tab, "B", "3.72", "5001")
  expect tab.texts(css(".problem")) == ["That new tree has no place yet."]
  expect offered(tab) == ["2075", "2080"]
  tab.click("Record as 2075")
  expect downloaded_rows(tab)[1]
    == "2075,Retagged,29.8,beech,,4.40 m to 2341; left out: 3.72 m to 5001,2341; 5001,,,"
}
