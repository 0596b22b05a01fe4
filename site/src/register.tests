import json
import test_tabs { BrowserTab, css }
import ./samples { from_sapling, three_tags }
import ./worker {
  downloaded_rows, find_in_register, mark_found, offered, open_after_sapling, open_blank_sheet,
  open_with_beech, open_with_sapling, open_with_twins, press_take_back, register_row,
  sapling_stands, suggestion, take_back, tape_tagged, tape_white_oak, totals, type_beech,
  type_giant, type_sapling, type_trunk, verdict, whereabouts,
}

with test_tabs

test "the register, its totals and the download have what was recorded" {
  tab = open_with_twins()
  tape_white_oak(tab, "B")
  tab.click("Record as 2075")
  tab.click("Next trunk")
  type_giant(tab)
  tab.type("Quadrat", "B2")
  tab.click("Record as a new tree")
  find_in_register(tab, "2075")
  expect totals(tab) == ["2,400", "1,191", "1,209", "1", "1"]
  expect tab.texts(css("tbody tr > *")).join("|")
    == "2075|beech|E4|98.35|68.46|28.7|29.8|Retagged|Take back"

  expect downloaded_rows(tab) == [
    "2075,Retagged,29.8,beech,,4.40 m to 2341; 4.20 m to untagged white oak of 42.6 cm,2341,,,",
    "5001,New tree,150.0,,B2,,,,,",
  ]
}

test "a tree that's marked found in the register stops being a candidate" {
  tab = open_with_twins()
  mark_found(tab, "2080")
  expect totals(tab) == ["2,400", "1,191", "1,209", "0", "0"]
  tab.click("Identify a trunk")
  expect offered(tab) == ["2075"]
}

test "taking a record back in the register reopens its sheet" {
  tab = open_with_beech()
  tab.click("Record as 2075")
  take_back(tab, "2075")
  tab.click("Identify a trunk")
  expect verdict(tab) == "12 candidates fit"
}

test "a record's measurements aren't lost to one stray press in the register" {
  tab = open_with_twins()
  tab.click("Record as 2075")
  tab.click("Next trunk")
  press_take_back(tab, "2075")
  expect tab.has_text(css("tbody"), "Retagged") and not tab.has_text(css("dialog"), "count as read")
  tab.click("Cancel")
  expect downloaded_rows(tab) == ["2075,Retagged,29.8,beech,,4.40 m to 2341,2341,,,"]
  take_back(tab, "2075")
  expect tab.has_text(css("tbody"), "Not found yet")
}

test "a tree isn't marked as found unless that's saved" {
  tab = open_with_beech()
  find_in_register(tab, "2080")
  tab.set_storage_full(true)
  tab.click("Mark found: 2080")
  expect tab.has_text(css(".toast"), "couldn't be saved") and tab.is_visible("Mark found: 2080")
  expect totals(tab) == ["2,400", "1,190", "1,210", "0", "0"]
}

test "a tree that's marked found can be suggested as a neighbor" {
  tab = open_with_twins()
  mark_found(tab, "2084")
  tab.click("Identify a trunk")
  expect suggestion(tab) == "The tree tagged 2084"
  expect tab.texts(css(".forecasts li")) == ["If it's 2075 2.68 m", "If it's 2080 1.56 m"]
}

test "a suggested tag that the worker never found isn't recorded as read" {
  // 2084 is marked by mistake, so the page asks for a tag that has fallen off.
  tab = open_with_twins()
  mark_found(tab, "2084")
  tab.click("Identify a trunk")
  tab.click("Measure it")
  expect tab.value("Tag of B") == "2084"
  tab.click("Suggest another")
  tape_tagged(tab, "C", "0.8", "2077")
  tab.click("Record as 2075")

  press_take_back(tab, "2084")
  expect tab.has_text(css("tbody"), "Not found yet") and tab.count(css(".toast")) == 0
}

test "the download has a tag that was read without a distance" {
  tab = open_with_twins()
  tape_tagged(tab, "B", "", "2080")
  tab.click("Record as 2075")
  find_in_register(tab, "2080")
  expect tab.has_text(css("tbody"), "Tag read")
  expect downloaded_rows(tab) == ["2075,Retagged,29.8,beech,,4.40 m to 2341,2341; 2080,,,"]
}

type Nearby = Int where 2_070 <= it <= 2_100

test "the download names every tree that the records count as found" (
  trunks: List<(Nearby, List<Nearby>)>,
) {
  var so_far = Census()
  for (tag, others) in trunks {
    tags_read = others.map(other => Tag(other))
    _ = so_far.record(Entry { tag, finding: :retagged, tags_read })
  }

  text = as_csv(so_far.entries)
  for tag in 2_070..=2_100 {
    if forest.found_by_crew.has(tag) { continue }
    expect (tag, text.contains("{tag}")) == (tag, so_far.has_found(tag))
  }
}

// The beech that stands beside 2075, with a tape to that tag.
fn record_twin(tab: BrowserTab) {
  type_trunk(tab, "29.2", "beech", [("4.29", "2341"), ("1.45", "2075")])
  tab.click("Record as 2080")
}

fn open_with_both_recorded() -> BrowserTab {
  tab = open_with_twins()
  tab.click("Record as 2075")
  tab.click("Next trunk")
  record_twin(tab)
  tab
}

const twin_without_2075 = "2080,Retagged,29.2,beech,,4.29 m to 2341; 1.45 m to 2075,2341,,,"

test "a retagging that's taken back can be made again, though a later record read its tag" {
  tab = open_with_both_recorded()
  press_take_back(tab, "2075")
  expect tab.is_visible("Its tag will no longer count as read in 2080's record.")
  tab.click("Take it back")
  expect tab.has_text(css("tbody"), "Not found yet") and tab.count(css(".toast")) == 0
  expect totals(tab) == ["2,400", "1,191", "1,209", "1", "0"]
  expect downloaded_rows(tab) == [twin_without_2075]

  tab.click("Identify a trunk")
  expect tab.is_visible("Recorded as 2080")
  tab.click("Next trunk")
  type_beech(tab)
  expect verdict(tab) == "Only 2075 fits"
  tab.click("Record as 2075")
  expect tab.is_visible("Recorded as 2075")
}

test "taking back a new tree takes its tag out of the other records, and frees it" {
  tab = open_after_sapling()
  type_beech(tab)
  tape_tagged(tab, "B", "3.72", "5001")
  tab.click("Record as 2075")
  press_take_back(tab, "5001")
  expect tab.is_visible("Its tag will no longer count as read in 2075's record.")
  tab.click("Take it back")
  expect downloaded_rows(tab)
    == ["2075,Retagged,29.8,beech,,4.40 m to 2341; 3.72 m to 5001,2341,,,"]

  tab.click("Identify a trunk")
  tab.click("Next trunk")
  type_sapling(tab)
  expect not tab.is_visible("Check first")
  tab.click("Record as a new tree")
  expect tab.texts(css(".outcome .tag")) == ["5001"]
}

test "Undo takes the tag out of another tab's record, which stays recorded and can be undone" {
  (first, second) = (open_with_twins(), open_blank_sheet())
  first.click("Record as 2075")
  record_twin(second)
  first.click("Undo")
  expect verdict(first) == "Only 2075 fits"
  second.reload()
  expect second.is_visible("Recorded as 2080")
  second.click("Undo")
  expect offered(first) == ["2075", "2080"]
}

test "a record is taken back even if it loses a tag while the question is open" {
  (first, second) = (open_with_twins(), open_blank_sheet())
  first.click("Record as 2075")
  record_twin(second)
  press_take_back(second, "2080")
  first.click("Undo")
  expect verdict(first) == "Only 2075 fits"
  second.click("Take it back")
  expect totals(second) == ["2,400", "1,190", "1,210", "0", "0"]
}

test "if taking back a retagging can't be saved, no record loses its tag" {
  tab = open_with_both_recorded()
  find_in_register(tab, "2075")
  before = downloaded_rows(tab)
  tab.set_storage_full(true)
  take_back(tab, "2075")
  expect tab.has_text(css(".toast"), "couldn't be saved") and downloaded_rows(tab) == before

  tab.set_storage_full(false)
  take_back(tab, "2075")
  expect downloaded_rows(tab) == [twin_without_2075]
}

test "a marked tree stays found if a record read its tag, and the page says which" {
  tab = open_with_twins()
  mark_found(tab, "2072")
  tab.click("Identify a trunk")
  tape_tagged(tab, "B", "1.4", "2072")
  tab.click("Record as 2075")
  tab.set_storage_full(true)
  press_take_back(tab, "2072")
  expect not tab.has_text(css("body"), "stays found")

  tab.set_storage_full(false)
  press_take_back(tab, "2072")
  expect tab.has_text(css("tbody"), "Tag read") and not tab.is_visible("Take back 2072")
  expect tab.is_visible("2072 stays found, since 2075's record read its tag.")
  expect downloaded_rows(tab)
    == ["2075,Retagged,29.8,beech,,4.40 m to 2341; 1.40 m to 2072,2341; 2072,,,"]
}

test "every record that read a tag is named, and no other" {
  is_retagged = each(true, false)
  var so_far = Census()
  for entry in [
    Entry {
      tag: 2_075,
      finding: if is_retagged { :retagged } else { :tag_read },
      diameter: if is_retagged { 298 } else { none },
    },
    Entry { tag: 2_080, finding: :retagged, tags_read: [2_341, 2_075] },
    Entry { tag: 2_072, finding: :retagged, tags_read: [2_080] },
    Entry { tag: 5_001, finding: :new_tree, tags_read: [2_075] },
  ] {
    expect so_far.record(entry)
  }

  tab = test_tabs.open_tab("/")
  tab.store(:unsent, "census", json.encode(so_far))
  press_take_back(tab, "2075")
  expect tab.is_visible(
    if is_retagged {
      "Its tag will no longer count as read in the records of 2080 and 5001."
    } else {
      "2075 stays found, since the records of 2080 and 5001 read its tag."
    }
  )
}

test "a new tree's place is saved, and is in the register and the download" {
  tab = open_with_sapling()
  noted = each("", "A1")
  tab.type("Quadrat", noted)
  tab.click("Record as a new tree")
  tab.reload()
  expect whereabouts(tab) == sapling_stands
  expect register_row(tab, "5001") == "5001|beech|F4|100.50|71.50||5.5|New tree"
  expect totals(tab) == ["2,400", "1,190", "1,210", "0", "1"]
  expect downloaded_rows(tab)
    == ["5001,New tree,5.5,beech,{noted},{from_sapling},{three_tags},100.50,71.50,"]
}

test "a new tree whose tapes don't place it is recorded without a place" {
  tab = open_with_sapling(tapes: 2)
  if each(false, true) { tape_tagged(tab, "C", "5.98", "2093") }
  tab.type("Quadrat", "F4")
  tab.click("Record as a new tree")
  expect tab.texts(css(".outcome .tag")) == ["5001"] and whereabouts(tab) == "It has no place yet."
  expect register_row(tab, "5001") == "5001|beech|F4||||5.5|New tree"
  expect downloaded_rows(tab)[0].ends_with(",,,")
}

test "a retagged stem gets no place from its tapes" {
  tab = open_with_twins()
  tape_tagged(tab, "B", "0.8", "2077")
  tape_tagged(tab, "C", "4.5", "2093")
  tab.click("Record as 2075")
  expect whereabouts(tab) == ""
  expect register_row(tab, "2075") == "2075|beech|E4|98.35|68.46|28.7|29.8|Retagged"
  expect downloaded_rows(tab)[0].ends_with("{three_tags},,,")
}

// The sapling, as the page saved it before it placed trees.
const older_census =
  `{"entries":[{"tag":5001,"finding":"new_tree","diameter":55,"species":"beech","quadrat":"",`
    + "\"tapes\":\"{from_sapling}\","
    + `"tagged_neighbors":[2341,2077,2093]}]}`

test "an older record has no place, whatever its tapes, and nothing set aside" {
  tab = test_tabs.open_tab("/")
  tab.store(:unsent, "census", older_census)
  expect register_row(tab, "5001") == "5001|beech|||||5.5|New tree"
  expect downloaded_rows(tab)[0].ends_with(",{three_tags},,,")
}

test "the download's last column has what a record set aside" {
  tab = test_tabs.open_tab("/")
  forced = `{"tag":2075,"finding":"retagged","diameter":275,"set_aside":"diameter"}`
  tab.store(:unsent, "census", "\{\"entries\":[{forced}]}")
  expect downloaded_rows(tab) == ["2075,Retagged,27.5,,,,,,,diameter"]
}
