import test_tabs { BrowserTab, css, open_tab }
import ./census
import ./worker {
  forecasts, offered, sapling_stands, suggestion, tape_tagged, totals, type_beech, type_sapling,
  verdict, whereabouts,
}

with test_tabs

test "the page opens on a practice trunk, which two tapes identify" {
  tab = open_tab("/")
  expect tab.value("Likely species") == "beech"
  tab.press_in("Tape red maple 2341", "enter")
  expect offered(tab).sorted() == ["2075", "2080"]
  expect tab.texts(css(".tree.next .plate")) == ["2093"]
  tab.click("Measure it")
  expect tab.value("Tag of B") == "2093" and tab.texts(css(".run-tape")).sorted() == ["A", "B"]
  tab.click("Record as 2075")
  expect tab.texts(css(".answer")) == ["That's right."]
  expect tab.texts(css(".subject .plate")) == ["2075"]

  // The sheet is closed once its trunk is recorded.
  tab.press_in("Tape white pine 2077", "enter")
  expect tab.count(css(".neighbor")) == 2
  tab.click("Next trunk")
  expect tab.count(css(".neighbor")) == 0 and tab.count(css(".query")) == 1
}

test "a wrong guess is told the answer" {
  tab = open_tab("/")
  tab.press_in("Tape red maple 2341", "enter")
  tab.click("Record as 2080")
  expect tab.texts(css(".answer")) == ["This practice trunk was really 2075. Undo to put it right."]
}

test "a tree that's picked twice is taped once, and can be taped again after it's removed" {
  tab = open_tab("/")
  oak = "Tape untagged white oak 1 of 2"
  tab.double_click(oak)
  expect tab.count(css(".neighbor")) == 1
  expect tab.value("Tag of A") == "" and tab.value("Species of A") == "white_oak"
  tab.click("Remove A")
  expect tab.count(css(".run-tape")) == 0
  tab.click(oak)
  expect tab.count(css(".run-tape")) == 1
}

test "a suggested tree is taped even if its tag is on a line that's left out" {
  tab = open_tab("/")
  tab.press_in("Tape red maple 2341", "enter")
  (distance, tag) = each(("453", "2093"), ("", "2093 "))
  tape_tagged(tab, "B", distance, tag)
  tab.click("Measure it")
  expect verdict(tab) == "Only 2075 fits" and tab.count(css(".neighbor")) == 2
}

test "a full sheet takes no more tapes, and says why" {
  tab = open_tab("/")
  for _ in 0..8 { tab.click("Measure it") }
  tab.press_in("Tape untagged red oak 2 of 2", "enter")
  expect tab.count(css(".neighbor")) == 8 and tab.is_disabled("Add a neighbor")
  expect tab.has_text(css(".toast"), "full")
}

test "the pin tapes the suggested tree" {
  tab = open_tab("/")
  tab.click(css(".pin"))
  expect tab.value("Tag of A") == "2077"
}

test "a suggested tree that isn't in sight adds no line, and is passed over" {
  tab = open_tab("/")
  for _ in 0..9 { tab.click("Suggest another") }
  expect suggestion(tab) == "The nearest yellow birch"
  expect forecasts(tab).has("If it's 2075 none within 7.50 m")
  tab.click("Measure it")
  expect tab.is_visible("There's no such tree in sight, so here's another suggestion.")
  expect tab.count(css(".neighbor")) == 0 and tab.is_visible("Start the suggestions again")
}

test "some practice trunks are new trees" {
  tab = open_tab("/")
  for _ in 0..20 {
    tab.click("Another trunk")
    for _ in 0..3 {
      if tab.is_visible("Measure it") { tab.click("Measure it") }
    }

    if verdict(tab) == "No candidate fits" { break }
  }

  tab.click("Record as a new tree")
  expect tab.texts(css(".answer")) == ["That's right."]
}

// Follows the advice, records the answer and goes on. Returns the trunk's diameter and species.
fn play_round(tab: BrowserTab) -> Text {
  trunk = "{tab.value("Diameter (cm)")} {tab.value("Likely species")}"
  for _ in 0..3 {
    if tab.is_visible("Measure it") { tab.click("Measure it") }
  }

  tab.click(css(".verdict button, .no-match > button"))
  expect tab.texts(css(".answer")) == ["That's right."]
  tab.click("Next trunk")
  trunk
}

test "a new tree that was tagged in practice isn't set again after a reload" {
  tab = open_tab("/")
  var played = List<Text>()
  for _ in 0..4 { played.push(play_round(tab)) }
  expect played[3] == "5.8 beech"
  tab.reload()
  expect not played.has(play_round(tab))
}

test "tabs that practice in turn are always right by the advice, and each tags every trunk once" {
  set_time_limit(120s)
  tabs = [open_tab("/"), open_tab("/")]
  run_length = each(1, 2, 5)
  var played = List.filled(2, List<Text>())
  for turn in 0..10 {
    player = turn / run_length % 2
    trunk = play_round(tabs[player])
    expect not played[player].has(trunk)
    played[player].push(trunk)
  }

  expect played[0][..4] == played[1][..4]
}

test "a trunk whose tag was given to another in practice isn't set" {
  second = woods.subject_of(woods.playable_round(1, census.Census()))
  tab = open_tab("/")
  tab.type("Diameter (cm)", second.first_sheet().diameter)
  tab.type("Likely species", second.species.label)
  tab.type("Quadrat", second.at.quadrat().name())
  tab.click("Record as {second.tag else panic("the second trunk has lost its tag")}")
  tab.click("Next trunk")
  expect tab.value("Diameter (cm)") != second.first_sheet().diameter
}

test "a new tree that practice placed stands in its woods, and can be taped" {
  entry = `{"tag":5001,"finding":"new_tree","diameter":55,"species":"beech","practice_round":3,`
    + `"place":{"x":10050,"y":7150}}`
  tab = open_tab("/")
  job = `"job":{"entries":{"diameter":"29.8","species":"beech"},"round":0}`
  tab.store(:tab, "visit", "\{{job},\"practice\":\{\"entries\":[{entry}]}}")
  tab.reload()
  tab.press_in("Tape red maple 2341", "enter")
  expect tab.texts(css(".tree.next .plate")) == ["5001"]
  tab.click("Measure it")
  expect tab.value("Tag of B") == "5001" and verdict(tab) == "Only 2075 fits"
  expect tab.texts(css(".run-tape")).sorted() == ["A", "B"]
}

test "practice places a new tree in its own census, and doesn't stand it beside itself" {
  tab = open_tab("/")
  type_sapling(tab)
  tab.click("Record as a new tree")
  tab.reload()
  expect whereabouts(tab) == sapling_stands
  expect tab.texts(css(".subject .plate")) == ["5001"] and not tab.is_visible("Tape beech 5001")
  tab.click("Next trunk")
  type_beech(tab)
  expect suggestion(tab) == "The tree tagged 5001"

  tab.click("My own trunk")
  type_beech(tab)
  tape_tagged(tab, "B", "3.72", "5001")
  expect tab.texts(css(".problem")) == ["The register has no such tag."]
  tab.click("Register")
  expect totals(tab) == ["2,400", "1,190", "1,210", "0", "0"]
}
