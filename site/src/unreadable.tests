import json
import test_tabs { BrowserTab, css }
import ./census { Census }
import ./entry { Entry }
import ./samples { sapling_tapes }
import ./worker {
  find_in_register, offered, open_with_beech, record_giant, tape_afresh, type_giant, type_trunk,
  verdict,
}

const notice = "Your saved records can't be read"

// Records 2075, and returns what was saved.
fn record_beech(tab: BrowserTab) -> Text {
  tab.click("Record as 2075")
  tab.click("Next trunk")
  type_trunk(tab, "29.8", "beech", [])
  tab.stored(:unsent, "census") else panic("a record is saved")
}

test "a census that's cut short anywhere is never taken for a smaller one" {
  var so_far = Census()
  expect so_far.record(Entry { tag: 2_075, finding: :retagged, tags_read: [2_080] })
  expect so_far.record(Entry { tag: 5_001, finding: :new_tree })
  text = json.encode(so_far)
  expect json.try_decode<Census>(text) == so_far
  for size in 0..text.size {
    expect json.try_decode<Census>(text.first_bytes(size)) is none
  }
}

test "while the census can't be read, the page says so and offers no tree" with test_tabs {
  tab = open_with_beech()
  whole = record_beech(tab)
  twice = `{"entries":[{"tag":2075,"finding":"retagged"},{"tag":2075,"finding":"retagged"}]}`
  damaged: Text = each(whole.first_bytes(40), "", twice)
  tab.store(:unsent, "census", damaged)
  expect tab.is_visible(notice) and offered(tab).is_empty()
  tab.reload()
  expect tab.is_visible(notice) and offered(tab).is_empty()
  tab.click("Register")
  expect tab.is_visible(notice) and tab.count(css(".register")) == 0
  expect tab.stored(:unsent, "census") == damaged

  // The sheet has been kept, in case the census can be read again.
  tab.store(:unsent, "census", whole)
  tab.click("Identify a trunk")
  expect not tab.is_visible(notice) and verdict(tab) == "11 candidates fit"
}

test "practice goes on under the notice while the census can't be read" with test_tabs {
  tab = open_with_beech()
  damaged = record_beech(tab).first_bytes(40)
  tab.store(:unsent, "census", damaged)
  tab.click("Practice")
  tab.click("Record as 2075")
  expect tab.is_visible(notice) and tab.is_visible("That's right.")
  tab.click("My own trunk")
  expect tab.is_visible(notice) and offered(tab).is_empty() and not tab.is_visible("Clear")
  expect tab.stored(:unsent, "census") == damaged
}

test "the worker can download an unreadable census, and then carry on without it" with test_tabs {
  tab = open_with_beech()
  damaged = record_beech(tab).first_bytes(40)
  tab.store(:unsent, "census", damaged)
  tab.reload()
  tab.click("Download what's left")
  expect tab.downloads()[0].text() == damaged
  tab.click("Carry on without them")
  tab.click("Cancel")
  expect tab.is_visible(notice)

  tab.set_storage_full(true)
  tab.click("Carry on without them")
  tab.click("Carry on")
  expect tab.is_visible(notice) and tab.has_text(css(".toast"), "couldn't be saved")

  tab.set_storage_full(false)
  tab.click("Carry on without them")
  tab.click("Carry on")
  tab.reload()
  expect verdict(tab) == "12 candidates fit" and tab.stored(:unsent, "census.unread") == damaged
}

test "carrying on keeps a census that's been mended while the question was open" with test_tabs {
  tab = open_with_beech()
  whole = record_beech(tab)
  tab.store(:unsent, "census", "")
  tab.reload()
  tab.click("Carry on without them")
  tab.store(:unsent, "census", whole, is_heard: each(true, false))
  tab.click("Carry on")
  expect tab.stored(:unsent, "census") == whole and verdict(tab) == "11 candidates fit"
}

test "a sheet that can't be read costs no records" with test_tabs {
  tab = open_with_beech()
  _ = record_beech(tab)
  tab.store(:tab, "visit", `{"job":`)
  tab.reload()
  expect tab.count(css(".scene")) == 1 and verdict(open_with_beech()) == "11 candidates fit"
}

test "a tab that hasn't heard of the damage doesn't record over it" with test_tabs {
  tab = open_with_beech()
  newer = `{"entries":[{"tag":2072,"finding":"died"}]}`
  tab.store(:unsent, "census", newer, is_heard: false)
  tab.click("Record as 2075")
  expect tab.stored(:unsent, "census") == newer
  expect tab.is_visible(notice) and tab.has_text(css(".toast"), "wasn't saved")
}

type Change = retag | new_tree | undo | mark_found | take_back | place

test "no change replaces a census that can't be read, whenever it was damaged" with test_tabs {
  set_time_limit(120s)
  change = each(Change.all)
  tab = open_with_beech()
  if change is :undo | :take_back { tab.click("Record as 2075") }
  if change == :new_tree { type_giant(tab) }
  if change is :mark_found | :take_back { find_in_register(tab, "2075") }
  if change == :place {
    record_giant(tab)
    tape_afresh(tab, sapling_tapes)
  }

  damaged: Text =
    each("", `{"entries":[{"tag":2072,`, `{"entries":[{"tag":2072,"finding":"died"}]}`)
  tab.store(:unsent, "census", damaged, is_heard: false)
  tab.click(match change {
    :retag => "Record as 2075"
    :new_tree => "Record as a new tree"
    :undo => "Undo"
    :mark_found => "Mark found: 2075"
    :take_back => "Take back 2075"
    :place => "Save its place"
  })

  if change == :take_back { tab.click("Take it back") }
  expect tab.stored(:unsent, "census") == damaged and tab.is_visible(notice)
}
