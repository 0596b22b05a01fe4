import test_tabs { BrowserTab, css, open_tab }
import ./worker {
  downloaded_rows, find_in_register, mark_found, offered, open_blank_sheet, open_with_beech,
  open_with_twins, record_giant, sapling_stands, take_back, tape_tagged, totals, type_beech,
  type_sapling, verdict, whereabouts,
}

with test_tabs

const practice_only = "Practice only: this isn't in your records."

test "switching between practice and one's own trunk loses neither sheet" {
  tab = open_with_beech()
  expect tab.count(css(".scene")) == 0
  tab.click("Practice")
  tab.click("Measure it")
  tab.click("My own trunk")
  tab.click("My own trunk")
  expect verdict(tab) == "12 candidates fit" and tab.count(css(".neighbor")) == 0
  tab.click("Practice")
  expect tab.count(css(".neighbor")) == 1
}

test "clearing one's own sheet asks first" {
  tab = open_with_beech()
  tab.click("Clear")
  tab.click("Cancel")
  expect verdict(tab) == "12 candidates fit"
  tab.click("Clear")
  tab.click("Clear it")
  expect verdict(tab) == "Start with the diameter"
}

test "a practice record is in neither the worker's candidates nor the register" {
  tab = open_tab("/")
  tab.click("Record as 2075")
  expect tab.texts(css(".answer")) == ["That's right."]
  tab.click("My own trunk")
  type_beech(tab)
  expect offered(tab) == ["2075", "2080"]
  tab.click("Register")
  expect totals(tab) == ["2,400", "1,190", "1,210", "0", "0"]
  expect tab.is_disabled("Download my records")
}

test "a practice record says that it's only practice, and a real one doesn't" {
  tab = open_with_twins()
  is_practice = each(true, false)
  if is_practice { tab.click("Practice") }
  if each(true, false) { tab.click("Record as 2075") } else { record_giant(tab) }

  expect tab.is_visible(practice_only) == is_practice
  said = tab.texts(css(".outcome")).join("")
  expect (said.contains("counts as found") or said.contains("are saved")) == not is_practice
}

test "practice has a census of its own, which lasts as long as its tab" {
  tab = open_with_twins()
  tab.click("Record as 2075")
  tab.click("Practice")
  expect verdict(tab) == "11 candidates fit"
  opening = tab.value("Diameter (cm)")
  tab.click("Record as 2075")
  expect tab.texts(css(".answer")) == ["That's right."]
  tab.click("Next trunk")
  type_beech(tab)
  expect verdict(tab) == "Only 2080 fits"
  tab.reload()
  expect verdict(tab) == "Only 2080 fits"

  fresh = open_tab("/")
  expect fresh.value("Diameter (cm)") == opening and verdict(fresh) == "11 candidates fit"
}

test "each census numbers its own new trees" {
  tab = open_tab("/")
  for mode in ["Practice", "My own trunk"] {
    tab.click(mode)
    record_giant(tab)
    expect tab.texts(css(".outcome .tag")) == ["5001"]
  }

  expect downloaded_rows(tab) == ["5001,New tree,150.0,,,,,,,"]
}

test "no new tree is recorded once the tags have run out, and its sheet stays in hand" {
  tab = open_blank_sheet()
  tab.store(:unsent, "census", `{"entries":[{"tag":9999,"finding":"new_tree","diameter":55}]}`)
  type_sapling(tab)
  tab.click("Record as a new tree")
  expect tab.is_visible("There are no new tags left.")
  expect verdict(tab) == "No candidate fits" and whereabouts(tab) == sapling_stands
  expect tab.value("Diameter (cm)") == "5.5" and not tab.is_disabled("Diameter (cm)")
  expect downloaded_rows(tab) == ["9999,New tree,5.5,,,,,,,"]
}

test "practice can record and undo while storage is full, and the worker's own trunk can't" {
  tab = test_tabs.open_blank_tab()
  tab.set_storage_full(true)
  tab.visit("/")
  tab.click("Record as 2075")
  tab.click("Undo")
  expect verdict(tab) == "11 candidates fit"
  tab.click("Record as 2075")
  expect tab.is_visible("Recorded as 2075") and not tab.has_text(css("body"), "hasn't changed")

  tab.click("My own trunk")
  type_beech(tab)
  tab.click("Record as 2075")
  expect tab.has_text(css("body"), "hasn't changed") and offered(tab) == ["2075", "2080"]
}

test "a practice record that an older page saved stays real, until it's taken back by hand" {
  entry = `{"tag":2075,"finding":"retagged","diameter":298,"practice_round":0}`
  tab = open_tab("/")
  tab.store(:unsent, "census", "\{\"entries\":[{entry}]}")
  tab.store(
    :tab,
    "visit",
    `{"job":{"entries":{"diameter":"29.8","species":"beech"},"round":0,"last_entry":`
      + entry
      + "}}",
  )
  tab.reload()
  expect verdict(tab) == "12 candidates fit" and tab.count(css(".scene")) == 1
  find_in_register(tab, "2075")
  expect downloaded_rows(tab) == ["2075,Retagged,29.8,,,,,,,"]
  take_back(tab, "2075")
  expect totals(tab) == ["2,400", "1,190", "1,210", "0", "0"]
}

// The findings, the advice, the woods and the map's found stems.
fn in_sight(tab: BrowserTab) -> List<Text> {
  tab.texts(css(".identify")) + [tab.attribute(css(".found-stems"), "d") else panic("no map")]
}

// All that depends on a census: what's shown for the beech, and the tag that a new tree would get.
fn probe(tab: BrowserTab) -> List<Text> {
  var seen = in_sight(tab)
  record_giant(tab)
  seen += tab.texts(css(".outcome"))
  tab.click("Undo")
  tab.type("Diameter (cm)", "29.8")
  seen
}

type Change = retag | retag_and_undo | new_tree | read_a_tag

fn make(change: Change, tab: BrowserTab) {
  if change == :new_tree {
    record_giant(tab)
    return
  }

  if change == :read_a_tag { tape_tagged(tab, "B", "", "2084") }
  tab.click("Record as 2075")
  if change == :retag_and_undo { tab.click("Undo") }
}

// Both sheets have the beech.
fn open_both() -> BrowserTab {
  tab = open_with_twins()
  tab.click("Practice")
  type_beech(tab)
  tab
}

test "nothing that's done in practice changes the real census, or what it offers" {
  set_time_limit(120s)
  change = each(Change.all)
  tab = open_both()
  tab.click("My own trunk")

  // The second is the very record that practice will make, and may undo.
  if each(false, true) { make(:retag, open_with_twins()) }
  before = (probe(tab), tab.stored(:unsent, "census"))
  tab.click("Practice")
  make(change, tab)
  tab.click("My own trunk")
  expect (probe(tab), tab.stored(:unsent, "census")) == before
}

test "nothing that happens to the real census changes practice" {
  set_time_limit(120s)
  tab = open_both()
  before = probe(tab)
  match each("own sheet", "other tab", "register", "damage") {
    "own sheet" => {
      tab.click("My own trunk")
      make(each(Change.all), tab)
      tab.click("Practice")
    }
    "other tab" => make(each(Change.all), open_with_twins())
    "register" => {
      mark_found(tab, "2075")
      tab.click("Identify a trunk")
    }
    else => tab.store(:unsent, "census", `{"entries":[{"tag":2072,`)
  }

  expect probe(tab) == before
}
