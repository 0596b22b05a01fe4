import test_tabs { BrowserTab, css }
import ./samples { beech_tapes }
import ./worker {
  its_2075, letters, offered, open_blank_sheet, open_with_beech, open_with_trunk, open_with_twins,
  tape_tagged, tape_white_oak, to_check, type_trunk, verdict,
}

with test_tabs

test "a diameter, a species and two tapes narrow the register to one stem" {
  tab = open_blank_sheet()
  expect verdict(tab) == "Start with the diameter"
  tab.type("Diameter (cm)", "29.8")
  expect verdict(tab) == "72 candidates fit"
  tab.type("Likely species", "beech")
  expect verdict(tab) == "12 candidates fit"
  tape_tagged(tab, "A", "4.4", "2341")
  expect offered(tab) == ["2075", "2080"]
  tape_white_oak(tab, "B")
  expect verdict(tab) == "Only 2075 fits" and tab.is_visible("It agrees with both tapes.")
  expect tab.texts(css(".candidate header p > *")) == ["beech in E4", "was 28.7 cm, up 1.1 cm"]
  expect tab.texts(css(".match")) == ["2341 at 4.36 m", "2086 at 4.18 m"]
  expect tab.texts(css(".matches small")) == ["4 cm off", "2 cm off"]

  tab.click("Remove A")
  expect offered(tab) == ["2075", "2072"]
  expect tab.texts(css(".matches .letter")) == ["B", "B"]
}

test "every candidate can be listed, and a quadrat narrows them" {
  tab = open_with_beech()
  tab.click("Show more (6 left)")
  expect offered(tab).sorted().join(" ")
    == "2072 2074 2075 2079 2080 2143 2223 2344 2654 2901 3134 3200"
  tab.type("Quadrat", "E4")
  expect offered(tab).sorted() == ["2072", "2074", "2075", "2079", "2080"]
}

test "one recorded oak can't stand for two neighbors, so the page raises a new tree" {
  tab = open_with_beech()
  tape_white_oak(tab, "A")
  tape_white_oak(tab, "B")
  expect verdict(tab) == "No candidate fits" and offered(tab).is_empty()
  expect tab.has_text(css(".verdict"), "may be a new tree")
}

test "a half-filled or mistaken neighbor is left out, and the page says so" {
  tab = open_with_beech()
  tab.click("Add a neighbor")
  expect tab.is_focused("Distance (m) to A")
  tape_tagged(tab, "B", "4.4", "9341")
  expect verdict(tab) == "12 candidates fit"
  expect tab.is_visible("The register has no such tag.")
  expect tab.is_visible("The search leaves out A and B for now.")
  tab.type("Diameter (cm)", "29..8")
  expect verdict(tab) == "Start with the diameter" and offered(tab).is_empty()
  expect tab.has_text(css(".sheet"), "The diameter has to be")
}

test "a neighbor whose tag was read isn't offered, even before it has a distance" {
  tab = open_with_twins()
  tape_tagged(tab, "B", "", "2080")
  expect offered(tab) == ["2075"]
  expect tab.texts(css(".left-out"))
    == ["The search leaves out B for now.", "2080 can't be this trunk, since its tag was read."]
  tab.type("Distance (m) to B", "145")
  expect offered(tab) == ["2075"]
  tab.click("Remove B")
  expect offered(tab) == ["2075", "2080"]
}

test "a misread tag that rules out the only candidate is named as one to check" {
  tab = open_with_beech()
  tape_tagged(tab, "A", "0.8", "2077")
  tape_tagged(tab, "B", "", "2075")
  expect verdict(tab) == "No candidate fits"
  expect to_check(tab).has("A stem would fit without the neighbor tagged 2075. {its_2075}")
}

test "the tolerances can be tightened and put back" {
  tab = open_with_twins()
  tab.click("Tolerances")
  tab.type("Tape and map error", "10")
  expect verdict(tab) == "Only 2075 fits" and tab.has_text(css(".verdict"), "could be chance")
  tab.type("Growth allowed", "0")
  expect verdict(tab) == "No candidate fits"
  tab.type("Diameter error", "11")
  expect verdict(tab) == "Only 2075 fits"
  tab.click("Use the usual tolerances")
  expect offered(tab) == ["2075", "2080"]
}

test "look-alike species are offered only while the worker allows them" {
  tab = open_with_trunk("40", "red maple", [])
  expect verdict(tab) == "17 candidates fit"
  tab.click("Tolerances")
  tab.click("Allow look-alike species")
  expect offered(tab).sorted() == ["1660", "1856", "2786", "3038"]
}

test "the suggested neighbor settles two candidates, as its forecast says" {
  tab = open_with_twins()
  expect tab.texts(css(".advice h2")) == ["The tree tagged 2093"]
  expect tab.is_visible("Look for a white pine, 18.6 cm in 2022.")
  expect tab.has_text(css(".reason"), "at most one candidate")
  expect tab.texts(css(".forecasts li")) == ["If it's 2075 4.53 m", "If it's 2080 3.14 m"]
  expect tab.count(css(".map .next-mark")) == 1

  // A second press goes back to the same line.
  tab.click("Measure it")
  tab.click("Measure it")
  expect tab.count(css(".neighbor")) == 2
  expect tab.value("Tag of B") == "2093" and tab.is_focused("Distance (m) to B")
  tab.type("Distance (m) to B", "3.2")
  expect verdict(tab) == "Only 2080 fits"
}

test "following a suggestion again goes back to a distance that was mistyped" {
  tab = open_with_twins()
  tab.click("Measure it")
  tab.type("Distance (m) to B", "453")
  tab.click("Measure it")
  expect tab.count(css(".neighbor")) == 2 and tab.is_focused("Distance (m) to B")
  tab.type("Distance (m) to B", "4.53")
  expect verdict(tab) == "Only 2075 fits"
}

test "a suggestion stays in sight until it's measured, on whichever line" {
  tab = open_with_twins()
  count = each(0, 5, 6)
  for letter in letters[1..1 + count] { tape_tagged(tab, letter, "2", "5001") }
  tab.click("Measure it")
  expect tab.texts(css(".forecasts li")) == ["If it's 2075 4.53 m", "If it's 2080 3.14 m"]
  tab.type("Distance (m) to {letters[1 + count]}", "4.5")
  expect verdict(tab) == "Only 2075 fits"
  expect tab.has_text(css(".findings"), "The sheet is full.") == (count == 6)
}

test "the promise of at most one candidate goes by the worker's own tolerances" {
  tab = open_with_twins()
  tab.click("Tolerances")

  // Of the tags in reach, 2098 sets the two candidates farthest apart, at 5.13 m and 3.68 m.
  tab.type("Tape and map error", "70")
  expect tab.texts(css(".advice h2")) == ["The tree tagged 2098"]
  expect tab.has_text(css(".reason"), "at most one candidate")
  tab.type("Tape and map error", "75")
  expect offered(tab) == ["2075", "2080"]
  expect tab.texts(css(".reason")) == ["Here's what you should find at each candidate."]
}

test "suggestions can be passed over until they run out, and then begun again" {
  tab = open_with_twins()
  var seen = Set<Text>()
  while tab.is_visible("Suggest another") {
    heading = tab.texts(css(".advice h2"))[0]
    expect not seen.has(heading)
    seen.add(heading)
    tab.click("Suggest another")
  }

  tab.click("Start the suggestions again")
  expect tab.texts(css(".advice h2")) == ["The tree tagged 2093"]
}

test "when nothing fits, the page says which entry to check" {
  tab = open_with_beech()
  tab.click("Add a neighbor")
  tape_tagged(tab, "B", "4.4", "2341")
  tape_tagged(tab, "C", "8.4", "2087")
  expect verdict(tab) == "No candidate fits"
  expect to_check(tab) == ["A stem would fit without neighbor C. 2 stems would."]
  expect tab.has_text(css(".no-match"), "that crew missed it")
  tab.type("Diameter (cm)", "6")
  expect tab.count(css(".doubts li")) == 0
  expect tab.has_text(css(".no-match"), "could have grown past the register's 5.0 cm minimum")
}

test "a slip in the diameter is named as one to check" {
  tab = open_with_trunk("29.8", "beech", beech_tapes[..2] + [("4.5", "2093")])
  expect verdict(tab) == "Only 2075 fits"

  // These are its digits swapped, and its girth.
  tab.type("Diameter (cm)", each("92.8", "93.6"))
  expect verdict(tab) == "No candidate fits"
  expect to_check(tab) == ["A stem of another diameter would fit. {its_2075}"]
}

test "a stem that's been found gives no reason to check an entry" {
  tab = open_with_trunk("29.8", "hemlock", [("0.8", "2077"), ("4.4", "2341")])
  expect to_check(tab) == ["A stem of another species would fit. {its_2075}"]

  other = open_with_beech()
  other.click("Record as 2075")
  expect tab.count(css(".doubts li")) == 0 and tab.has_text(css(".no-match"), "Nothing fits even")
}

test "the entries to check go by the worker's own tolerances" {
  // 2075 is 80 cm from 2077, so this tape is 70 cm out.
  tab = open_with_beech()
  tape_tagged(tab, "A", "0.1", "2077")
  wider = "A stem would fit with wider tolerances."
  expect verdict(tab) == "No candidate fits" and not tab.has_text(css(".no-match"), wider)
  tab.click("Tolerances")
  tab.type("Tape and map error", "40")
  expect to_check(tab).has("{wider} {its_2075}")
}

test "scattered candidates each say which tree would be nearest" {
  tab = open_with_beech()
  expect tab.texts(css(".advice h2")) == ["The nearest tree"]
  expect tab.texts(css(".forecasts li:nth-child(2) > :is(b, small)"))
    == ["0.80 m", "to 2077: white pine, 12.3 cm"]
  expect offered(tab)[1] == "2075" and tab.is_visible("…and 6 more.")
}

// Each row's candidate, and then its figure and its tree.
fn forecasts(tab: BrowserTab) -> List<Text> {
  List
    .filled_by(tab.count(css(".forecasts li")), row => {
      tab.texts(css(".forecasts li:nth-child({row + 1}) > :is(:first-child, b, small)")).join(" ")
    })
    .sorted()
}

test "there's no forecast where it depends on which tree an untagged neighbor is" {
  tab = test_tabs.open_tab("/")
  if each(true, false) { tab.click("My own trunk") }
  type_trunk(tab, "38.1", "hemlock", [("1.02", "")])
  tab.type("Quadrat", "H2")
  expect tab.texts(css(".advice h2")) == ["The nearest yellow birch"]
  expect forecasts(tab) == [
    "If it's 2714 2.52 m to 2979: yellow birch, 11.3 cm",
    "If it's 2732 2.76 m to 2729: yellow birch, 26.8 cm",
    "If it's 2734 It depends on which tree you taped.",
    "If it's 2747 It depends on which tree you taped.",
    "If it's 2971 1.69 m to 2979: yellow birch, 11.3 cm",
  ]
  expect tab.count(css(".forecasts .tape")) == 3

  tab.type("Species of A", "yellow birch")
  expect forecasts(tab) == [
    "If it's 2732 2.76 m to 2729: yellow birch, 26.8 cm",
    "If it's 2734 2.08 m to 2729: yellow birch, 26.8 cm",
    "If it's 2747 2.04 m to 2743: yellow birch, 21.2 cm",
  ]
}

test "both screens fit a phone" {
  set_time_limit(120s)
  tab = test_tabs.open_tab("/")
  tab.resize(360, 740)
  tab.click("Measure it")
  expect not tab.overflows_horizontally(css("html"))
  tab.click("Register")
  expect not tab.overflows_horizontally(css("html"))
}

test "random use doesn't break the page" {
  set_time_limit(5m)
  test_tabs.open_tab("/").run_random_steps(200)
}
