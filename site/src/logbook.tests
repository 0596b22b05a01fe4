import test_tabs { BrowserTab, css }
import ./worker {
  downloaded_rows, find_in_register, offered, open_after_sapling, open_blank_sheet, open_with_beech,
  open_with_trunk, open_with_twins, record_giant, tape_tagged, type_beech, type_giant, type_sapling,
  type_trunk, verdict,
}

with test_tabs

test "a recorded tree isn't offered again, even after a reload" {
  tab = open_with_beech()
  tab.click("Record as 2075")
  expect tab.is_visible("Recorded as 2075") and offered(tab).is_empty()
  expect tab.is_disabled("Diameter (cm)")
  tab.click("Next trunk")
  expect tab.value("Diameter (cm)") == ""
  tab.reload()
  tab.type("Diameter (cm)", "29.8")
  tape_tagged(tab, "A", "4.4", "2341")
  expect offered(tab) == ["2080"]
}

test "undo brings back the sheet and the candidate" {
  tab = open_with_twins()
  tab.click("Record as 2080")
  tab.click("Undo")
  expect offered(tab) == ["2075", "2080"] and tab.value("Tag of A") == "2341"
}

test "two tabs can't give one tag to two trunks" {
  (first, second) = (open_with_beech(), open_with_beech())
  tape_tagged(first, "A", "0.8", "2077")
  tape_tagged(second, "A", "0.8", "2077")
  first.click("Record as 2075")
  expect verdict(second) == "No candidate fits"
  first.click("Undo")
  second.click("Record as 2075")
  expect verdict(first) == "No candidate fits"
}

test "new trees in two tabs get different tags" {
  (first, second) = (open_with_beech(), open_with_beech())
  type_giant(first)
  type_giant(second)
  first.click("Record as a new tree")
  second.click("Record as a new tree")
  expect first.texts(css(".outcome .tag")) == ["5001"]
  expect second.texts(css(".outcome .tag")) == ["5002"]
}

test "a reload loses neither a half-filled sheet nor the chance to undo" {
  tab = open_with_twins()
  tape_tagged(tab, "B", "", "20")
  tab.reload()
  expect offered(tab) == ["2075", "2080"] and tab.value("Tag of B") == "20"
  tab.click("Record as 2080")
  tab.reload()
  tab.click("Undo")
  expect offered(tab) == ["2075", "2080"]
}

test "every tag on a recorded sheet counts as found, until the record is undone" {
  tab = open_with_trunk("29.8", "beech", [
    ("4.4", "2341"), ("1.45", "2080"), ("1.4", "2072"), ("", "2074"),
  ])
  tab.click("Record as 2075")
  other = open_with_beech()
  other.type("Quadrat", "E4")
  expect offered(other).sorted() == ["2079"]
  tab.click("Undo")
  expect offered(other).sorted() == ["2072", "2074", "2075", "2079", "2080"]
}

test "a neighbor whose tag was read isn't offered for the next trunk" {
  // The crew hasn't reached beech 2901, so it begins as one of the twelve candidates.
  tab = open_blank_sheet()
  tab.type("Diameter (cm)", "19.6")
  tape_tagged(tab, "A", "1", "2901")
  tab.click("Record as 2896")
  tab.click("Next trunk")
  type_trunk(tab, "29.8", "beech", [])
  tab.click("Show more (5 left)")
  expect not offered(tab).has("2901")

  find_in_register(tab, "2901")
  expect tab.has_text(css("tbody"), "Tag read")
}

fn says_not_saved(tab: BrowserTab) -> Bool {
  tab.has_text(css(".toast"), "the census hasn't changed")
}

test "a record that can't be saved isn't made, and can be made once there's room" {
  if each(false, true) { record_giant(open_with_beech()) }
  tab = open_with_twins()
  tab.set_storage_full(true)
  tab.click("Record as 2075")
  expect says_not_saved(tab) and not tab.has_text(css("body"), "won't be offered again")
  expect offered(tab) == ["2075", "2080"]

  tab.set_storage_full(false)
  tab.click("Record as 2075")
  expect tab.has_text(css("body"), "won't be offered again")
  tab.reload()
  expect tab.is_visible("Recorded as 2075") and offered(open_with_twins()) == ["2080"]
}

test "a tab whose save failed still hears of other tabs' records, and can add its own" {
  if each(false, true) { record_giant(open_with_beech()) }
  (first, second) = (open_with_twins(), open_with_twins())
  first.set_storage_full(true)
  first.click("Record as 2075")
  first.set_storage_full(false)
  second.click("Record as 2075")
  expect offered(first) == ["2080"]
  first.click("Record as 2080")
  expect first.is_visible("Recorded as 2080") and second.is_visible("Recorded as 2075")
}

test "no tag is handed out for a new tree that couldn't be saved" {
  tab = open_with_beech()
  tab.set_storage_full(true)
  record_giant(tab)
  expect says_not_saved(tab) and tab.count(css(".outcome")) == 0
  tab.set_storage_full(false)
  tab.click("Record as a new tree")
  expect tab.texts(css(".outcome .tag")) == ["5001"]
}

test "a record stays if its undoing can't be saved" {
  tab = open_with_twins()
  tab.click("Record as 2075")
  tab.set_storage_full(true)
  tab.click("Undo")
  expect says_not_saved(tab) and tab.is_visible("Recorded as 2075")
  tab.set_storage_full(false)
  tab.click("Undo")
  expect offered(tab) == ["2075", "2080"]
}

test "a tab that missed another's record can't give the same tag again, or erase that record" {
  tab = open_with_twins()
  tab.store(:unsent, key, `{"entries":[{"tag":2075,"finding":"retagged"}]}`, is_heard: false)
  tab.click("Record as 2075")
  expect tab.has_text(css(".toast"), "2075 has just been recorded for another trunk.")
  expect offered(tab) == ["2080"]
  tab.click("Record as 2080")
  expect verdict(open_with_twins()) == "No candidate fits"
}

test "a tab that missed a new tree being taken back doesn't leave its tag as read" {
  tab = open_after_sapling()
  type_beech(tab)
  tape_tagged(tab, "B", "3.72", "5001")
  tab.store(:unsent, "census", `{"entries":[]}`, is_heard: false)
  tab.click("Record as 2075")
  tab.click("Next trunk")

  // Or the next new tree would be refused, since its tag would count as found.
  type_sapling(tab)
  tab.click("Record as a new tree")
  expect tab.texts(css(".outcome .tag")) == ["5001"]
  expect downloaded_rows(tab)[0].ends_with("3.72 m to 5001,2341,,,")
}
