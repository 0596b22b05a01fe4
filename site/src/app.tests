// The page as a whole.
import test_tabs { BrowserTab, css }
import ./samples { from_sapling, three_tags }
import ./worker {
  downloaded_rows, mark_found, offered, open_with_twins, press_take_back, suggestion, verdict,
}

with test_tabs

test "the README's example goes from a blank sheet to the download" {
  tab = open_with_twins()
  expect offered(tab) == ["2075", "2080"] and suggestion(tab) == "The tree tagged 2093"
  tab.click("Measure it")
  tab.type("Distance (m) to B", "4.53")
  expect verdict(tab) == "Only 2075 fits" and suggestion(tab) == "The tree tagged 2077"
  expect tab.is_visible("This tape would be a check on the match.")
  tab.click("Record as 2075")
  expect downloaded_rows(tab)
    == ["2075,Retagged,29.8,beech,,4.40 m to 2341; 4.53 m to 2093,2341; 2093,,,"]
}

// These are just as the page saved them in January 2027. Workers' browsers still hold such texts,
// so they mustn't be changed to follow the code.
const saved_census =
  `{"entries":[{"tag":5001,"finding":"new_tree","diameter":55,"species":"beech","quadrat":"",`
    + `"tapes":"2.52 m to 2341; 2.98 m to 2077; 3.98 m to 2093","tagged_neighbors":[2341,2077,2093],`
    + `"place":{"x":10050,"y":7150},"first_tapes":"2.52 m to 2341; 2.98 m to 2077","set_aside":""},`
    + `{"tag":2075,"finding":"retagged","diameter":298,"species":"beech","quadrat":"",`
    + `"tapes":"4.40 m to 2341; 0.80 m to 2077; 4.53 m to 3093","tagged_neighbors":[2341,2077],`
    + `"set_aside":"4.53 m to 3093","set_aside_tag":3093}]}`

const saved_visit = `{"job":{"entries":{"diameter":"29.8","species":"beech","quadrat":"","lines":[`
  + `{"letter":"A","distance":"4.4","tag":"2341","diameter":""},`
  + `{"letter":"B","distance":"0.8","tag":"2077","diameter":""},`
  + `{"letter":"C","distance":"4.53","tag":"3093","diameter":""}]},`
  + `"last_entry":{"tag":2075,"finding":"retagged","diameter":298,"species":"beech","quadrat":"",`
  + `"tapes":"4.40 m to 2341; 0.80 m to 2077; 4.53 m to 3093","tagged_neighbors":[2341,2077],`
  + `"set_aside":"4.53 m to 3093","set_aside_tag":3093}},`
  + `"set_aside":{"entries":{"diameter":"30.3","species":"beech","quadrat":"","lines":[`
  + `{"letter":"A","distance":"4.42","tag":"2341","diameter":"","practice_tree":2341}]},"round":0},`
  + `"tolerances":{"tape":30,"diameter":5,"growth_percent":100,"allows_lookalikes":true},`
  + `"practice":{"entries":[]}}`

fn open_as_saved() -> BrowserTab {
  tab = test_tabs.open_tab("/")
  tab.store(:unsent, "census", saved_census)
  tab.store(:tab, "visit", saved_visit)
  tab.reload()
  tab
}

test "records and sheets that were saved earlier open unchanged" {
  tab = open_as_saved()
  expect tab.is_visible("Recorded as 2075")
  expect tab.is_visible("3093 isn't counted as found, since its tape was set aside.")
  tapes = "4.40 m to 2341; 0.80 m to 2077; 4.53 m to 3093"
  expect downloaded_rows(tab) == [
    "5001,New tree,5.5,beech,,{from_sapling},{three_tags},100.50,71.50,",
    "2075,Retagged,29.8,beech,,{tapes},2341; 2077,,,4.53 m to 3093",
  ]

  tab.click("Practice")
  fields = ["Diameter (cm)", "Likely species", "Distance (m) to A", "Tag of A"]
  expect fields.map(field => tab.value(field)) == ["30.3", "beech", "4.42", "2341"]
  expect verdict(tab) == "2 candidates fit"
}

test "they're saved again in the same form" {
  tab = open_as_saved()
  tab.click("Practice")
  expect tab.stored(:tab, "visit") != saved_visit
  tab.click("My own trunk")
  expect tab.stored(:tab, "visit") == saved_visit

  mark_found(tab, "2080")
  expect tab.stored(:unsent, "census") != saved_census
  press_take_back(tab, "2080")
  expect tab.stored(:unsent, "census") == saved_census
}

test "both screens fit a phone" {
  set_time_limit(120s)
  tab = test_tabs.open_tab("/")
  tab.resize(360, 740)
  tab.click("Measure it")
  expect not tab.overflows_horizontally(css("html"))
  tab.click("Register")
  expect not tab.overflows_horizontally(css("html"))
}

test "random use doesn't break the page" {
  set_time_limit(5m)
  test_tabs.open_tab("/").run_random_steps(200)
}
