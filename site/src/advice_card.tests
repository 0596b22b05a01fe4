// The suggestion of which neighbor to measure next, and its forecasts.
import test_tabs { css }
import ./worker {
  forecasts, letters, offered, open_after_sapling, open_with_beech, open_with_trunk,
  open_with_twins, suggestion, tape_tagged, type_beech, type_trunk, verdict,
}

with test_tabs

test "the suggested neighbor settles two candidates, as its forecast says" {
  tab = open_with_twins()
  expect suggestion(tab) == "The tree tagged 2093"
  expect tab.is_visible("Look for a white pine, 18.6 cm in 2022.")
  expect tab.has_text(css(".reason"), "at most one candidate")
  expect tab.texts(css(".forecasts li")) == ["If it's 2075 4.53 m", "If it's 2080 3.14 m"]
  expect tab.count(css(".map .next-mark")) == 1

  // A second press goes back to the same line.
  tab.click("Measure it")
  tab.click("Measure it")
  expect tab.count(css(".neighbor")) == 2
  expect tab.value("Tag of B") == "2093" and tab.is_focused("Distance (m) to B")
  tab.type("Distance (m) to B", "3.2")
  expect verdict(tab) == "Only 2080 fits"
}

test "following a suggestion again goes back to a distance that was mistyped" {
  tab = open_with_twins()
  tab.click("Measure it")
  tab.type("Distance (m) to B", "453")
  tab.click("Measure it")
  expect tab.count(css(".neighbor")) == 2 and tab.is_focused("Distance (m) to B")
  tab.type("Distance (m) to B", "4.53")
  expect verdict(tab) == "Only 2075 fits"
}

test "a suggestion stays in sight until it's measured, on whichever line" {
  tab = open_with_twins()
  count = each(0, 5, 6)
  for letter in letters[1..1 + count] { tape_tagged(tab, letter, "2", "5001") }
  tab.click("Measure it")
  expect tab.texts(css(".forecasts li")) == ["If it's 2075 4.53 m", "If it's 2080 3.14 m"]
  tab.type("Distance (m) to {letters[1 + count]}", "4.5")
  expect verdict(tab) == "Only 2075 fits"
  expect tab.has_text(css(".findings"), "The sheet is full.") == (count == 6)
}

test "the promise of at most one candidate goes by the worker's own tolerances" {
  tab = open_with_twins()
  tab.click("Tolerances")

  // Of the tags in reach, 2098 sets the two candidates farthest apart, at 5.13 m and 3.68 m.
  tab.type("Tape and map error", "70")
  expect suggestion(tab) == "The tree tagged 2098"
  expect tab.has_text(css(".reason"), "at most one candidate")
  tab.type("Tape and map error", "75")
  expect offered(tab) == ["2075", "2080"]
  expect tab.texts(css(".reason")) == ["Here's what you should find at each candidate."]
}

test "suggestions can be passed over until they run out, and then begun again" {
  tab = open_with_twins()
  var seen = Set<Text>()
  while tab.is_visible("Suggest another") {
    heading = suggestion(tab)
    expect not seen.has(heading)
    seen.add(heading)
    tab.click("Suggest another")
  }

  tab.click("Start the suggestions again")
  expect suggestion(tab) == "The tree tagged 2093"
}

test "a placed new tree is suggested, and a tape to it settles two candidates" {
  tab = open_after_sapling()
  type_beech(tab)
  expect offered(tab) == ["2075", "2080"]
  expect suggestion(tab) == "The tree tagged 5001"
  expect tab.is_visible("Look for a beech, 5.5 cm in 2027.")
  expect tab.texts(css(".forecasts li")) == ["If it's 2075 3.72 m", "If it's 2080 2.83 m"]
  expect tab.has_text(css(".reason"), "at most one candidate")
  tab.click("Measure it")
  tab.click("Measure it")
  expect tab.value("Tag of B") == "5001" and tab.count(css(".neighbor")) == 2
  tab.type("Distance (m) to B", "3.72")
  expect verdict(tab) == "Only 2075 fits"
  expect tab.texts(css(".match")) == ["2341 at 4.36 m", "5001 at 3.72 m"]

  tab.click("Practice")
  tape_tagged(tab, "A", "3.72", "5001")
  expect tab.texts(css(".problem")) == ["The register has no such tag."]
}

test "scattered candidates each say which tree would be nearest" {
  tab = open_with_beech()
  expect suggestion(tab) == "The nearest tree"
  expect tab.texts(css(".forecasts li:nth-child(2) > :is(b, small)"))
    == ["0.80 m", "to 2077: white pine, 12.3 cm"]
  expect offered(tab)[1] == "2075" and tab.is_visible("…and 6 more.")
}

test "a forecast can name a tree that's on a line that's left out" {
  tab = open_with_trunk("29.8", "beech", [("0.805", "2077")])
  expect tab.is_visible("The search leaves out A for now.") and verdict(tab) == "12 candidates fit"
  expect suggestion(tab) == "The nearest tree"
  expect forecasts(tab).has("If it's 2075 0.80 m to 2077: white pine, 12.3 cm")
}

test "there's no forecast where it depends on which tree an untagged neighbor is" {
  tab = test_tabs.open_tab("/")
  if each(true, false) { tab.click("My own trunk") }
  type_trunk(tab, "38.1", "hemlock", [("1.02", "")])
  tab.type("Quadrat", "H2")
  expect suggestion(tab) == "The nearest yellow birch"
  expect forecasts(tab) == [
    "If it's 2714 2.52 m to 2979: yellow birch, 11.3 cm",
    "If it's 2732 2.76 m to 2729: yellow birch, 26.8 cm",
    "If it's 2734 It depends on which tree you taped.",
    "If it's 2747 It depends on which tree you taped.",
    "If it's 2971 1.69 m to 2979: yellow birch, 11.3 cm",
  ]
  expect tab.count(css(".forecasts .tape")) == 3

  tab.type("Species of A", "yellow birch")
  expect forecasts(tab) == [
    "If it's 2732 2.76 m to 2729: yellow birch, 26.8 cm",
    "If it's 2734 2.08 m to 2729: yellow birch, 26.8 cm",
    "If it's 2747 2.04 m to 2743: yellow birch, 21.2 cm",
  ]
}
