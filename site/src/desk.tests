import test_tabs { BrowserTab, css, open_tab }
import ./worker {
  downloaded_rows, find_in_register, offered, open_with_twins, tape_tagged, totals, type_beech,
  verdict,
}

with test_tabs

const practice_only = "Practice only: this isn't in your records."

test "a practice record is in neither the worker's candidates nor the register" {
  tab = open_tab("/")
  tab.click("Record as 2075")
  expect tab.texts(css(".answer")) == ["That's right."]
  tab.click("My own trunk")
  type_beech(tab)
  expect offered(tab) == ["2075", "2080"]
  tab.click("Register")
  expect totals(tab) == ["2,400", "1,190", "1,210", "0", "0"]
  expect tab.is_disabled("Download my records")
}

test "a practice record says that it's only practice, and a real one doesn't" {
  tab = open_with_twins()
  is_practice = each(true, false)
  if is_practice { tab.click("Practice") }
  if each(true, false) {
    tab.click("Record as 2075")
  } else {
    tab.type("Diameter (cm)", "150")
    tab.click("Record as a new tree")
  }

  expect tab.is_visible(practice_only) == is_practice
  said = tab.texts(css(".outcome")).join("")
  expect (said.contains("counts as found") or said.contains("are saved")) == not is_practice
}

test "practice has a census of its own, which lasts as long as its tab" {
  tab = open_with_twins()
  tab.click("Record as 2075")
  tab.click("Practice")
  expect verdict(tab) == "11 candidates fit"
  opening = tab.value("Diameter (cm)")
  tab.click("Record as 2075")
  expect tab.texts(css(".answer")) == ["That's right."]
  tab.click("Next trunk")
  type_beech(tab)
  expect verdict(tab) == "Only 2080 fits"
  tab.reload()
  expect verdict(tab) == "Only 2080 fits"

  fresh = open_tab("/")
  expect fresh.value("Diameter (cm)") == opening and verdict(fresh) == "11 candidates fit"
}

test "each census numbers its own new trees" {
  tab = open_tab("/")
  for mode in ["Practice", "My own trunk"] {
    tab.click(mode)
    tab.type("Diameter (cm)", "150")
    tab.click("Record as a new tree")
    expect tab.texts(css(".outcome .tag")) == ["5001"]
  }

  tab.click("Register")
  expect downloaded_rows(tab) == ["5001,New tree,150.0,,,,"]
}

test "practice can record and undo while storage is full, and the worker's own trunk can't" {
  tab = test_tabs.open_blank_tab()
  tab.set_storage_full(true)
  tab.visit("/")
  tab.click("Record as 2075")
  tab.click("Undo")
  expect verdict(tab) == "11 candidates fit"
  tab.click("Record as 2075")
  expect tab.is_visible("Recorded as 2075") and not tab.has_text(css("body"), "hasn't changed")

  tab.click("My own trunk")
  type_beech(tab)
  tab.click("Record as 2075")
  expect tab.has_text(css("body"), "hasn't changed") and offered(tab) == ["2075", "2080"]
}

test "a practice record that an older page saved stays real, until it's taken back by hand" {
  entry = `{"tag":2075,"finding":"retagged","diameter":298,"practice_round":0}`
  tab = open_tab("/")
  tab.store(:unsent, "census", "\{\"entries\":[{entry}]}")
  tab.store(
    :tab,
    "visit",
    `{"job":{"entries":{"diameter":"29.8","species":"beech"},"round":0,"last_entry":`
      + entry
      + "}}",
  )
  tab.reload()
  expect verdict(tab) == "12 candidates fit" and tab.count(css(".scene")) == 1
  find_in_register(tab, "2075")
  expect downloaded_rows(tab) == ["2075,Retagged,29.8,,,,"]
  tab.click("Take back 2075")
  tab.click("Take it back")
  expect totals(tab) == ["2,400", "1,190", "1,210", "0", "0"]
}
