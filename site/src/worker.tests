// The steps that the page tests share. Most of them measure beech 2075, which stands in the burn
// among four others of its size. The answers were worked out from the register, apart from the
// page.
import csv
import test_tabs { BrowserTab, css, open_tab }
import ./samples { beech_tapes, sapling_tapes }

pub const letters: List<Text> = ["A", "B", "C", "D", "E", "F", "G", "H"]
pub const its_2075 = "It's 2075, a beech, 28.7 cm in 2022."
pub const anyway = "Record as 2075 anyway"
pub const sapling_stands = "It stands 100.50 m east and 71.50 m north, in F4."

pub fn open_blank_sheet() -> BrowserTab {
  tab = open_tab("/")
  tab.click("My own trunk")
  tab
}

pub fn open_with_trunk(diameter: Str, species: Str, tapes: [(Str, Str)]) -> BrowserTab {
  tab = open_blank_sheet()
  type_trunk(tab, diameter, species, tapes)
  tab
}

pub fn open_with_beech() -> BrowserTab { open_with_trunk("29.8", "beech", []) }

pub fn open_with_twins() -> BrowserTab {
  tab = open_blank_sheet()
  type_beech(tab)
  tab
}

pub fn open_with_sapling(tapes: Size = 3) -> BrowserTab {
  tab = open_blank_sheet()
  type_sapling(tab, tapes: tapes)
  tab
}

// Records the sapling as 5001, and goes on to a blank sheet.
pub fn open_after_sapling(tapes: Size = 3) -> BrowserTab {
  tab = open_with_sapling(tapes: tapes)
  tab.click("Record as a new tree")
  tab.click("Next trunk")
  tab
}

// Each tape is a distance and a tag.
pub fn type_trunk(tab: BrowserTab, diameter: Str, species: Str, tapes: [(Str, Str)]) {
  tab.type("Diameter (cm)", diameter)
  tab.type("Likely species", species)
  for i, (distance, tag) in tapes { tape_tagged(tab, letters[i], distance, tag) }
}

// The beech, with the one tape that leaves the twins, 2075 and 2080.
pub fn type_beech(tab: BrowserTab) { type_trunk(tab, "29.8", "beech", beech_tapes[..1]) }

pub fn type_sapling(tab: BrowserTab, tapes: Size = 3) {
  type_trunk(tab, "5.5", "beech", sapling_tapes[..tapes])
}

// No stem is this thick, so it's a new tree whatever else is on the sheet.
pub fn type_giant(tab: BrowserTab) { tab.type("Diameter (cm)", "150") }

pub fn record_giant(tab: BrowserTab) {
  type_giant(tab)
  tab.click("Record as a new tree")
}

pub fn tape_tagged(tab: BrowserTab, letter: Str, distance: Str, tag: Str) {
  tab.click("Add a neighbor")
  tab.type("Distance (m) to {letter}", distance)
  tab.type("Tag of {letter}", tag)
}

pub fn tape_untagged(tab: BrowserTab, letter: Str, distance: Str, species: Str, diameter: Str) {
  tab.click("Add a neighbor")
  tab.type("Distance (m) to {letter}", distance)
  tab.type("Species of {letter}", species)
  tab.type("Diameter (cm) of {letter}", diameter)
}

pub fn tape_white_oak(tab: BrowserTab, letter: Str) {
  tape_untagged(tab, letter, "4.2", "white oak", "42.6")
}

pub fn find_in_register(tab: BrowserTab, tag: Str) {
  tab.click("Register")
  tab.type(css("input[type=search]"), tag)
  test_tabs.wait(1s)
}

pub fn mark_found(tab: BrowserTab, tag: Str) {
  find_in_register(tab, tag)
  tab.click("Mark found: {tag}")
}

// If the record has measurements, this leaves the register's question open.
pub fn press_take_back(tab: BrowserTab, tag: Str) {
  find_in_register(tab, tag)
  tab.click("Take back {tag}")
}

pub fn take_back(tab: BrowserTab, tag: Str) {
  press_take_back(tab, tag)
  tab.click("Take it back")
}

// Opens "Place it" for 5001, and fills in its first lines.
pub fn tape_afresh(tab: BrowserTab, tapes: [(Str, Str)]) {
  find_in_register(tab, "5001")
  tab.click("Place it: 5001")
  for i, (distance, tag) in tapes {
    if i >= 3 { tab.click("Add a neighbor") }
    tab.type("Distance (m) to {letters[i]}", distance)
    tab.type("Tag of {letters[i]}", tag)
  }
}

pub fn verdict(tab: BrowserTab) -> Text { tab.texts(css(".verdict h2")).join("") }
pub fn whereabouts(tab: BrowserTab) -> Text { tab.texts(css(".whereabouts")).join("") }
pub fn suggestion(tab: BrowserTab) -> Text { tab.texts(css(".advice h2")).join("") }
pub fn to_check(tab: BrowserTab) -> List<Text> { tab.texts(css(".doubts p")) }
pub fn offered(tab: BrowserTab) -> List<Text> { tab.texts(css(".candidate h3")) }
pub fn totals(tab: BrowserTab) -> List<Text> { tab.texts(css(".stats dd")) }

// Each row's candidate, and then its figure and its tree.
pub fn forecasts(tab: BrowserTab) -> List<Text> {
  List
    .filled_by(tab.count(css(".forecasts li")), row => {
      tab.texts(css(".forecasts li:nth-child({row + 1}) > :is(:first-child, b, small)")).join(" ")
    })
    .sorted()
}

// The cells of a tree's row in the register, without its buttons.
pub fn register_row(tab: BrowserTab, tag: Str) -> Text {
  find_in_register(tab, tag)
  tab.texts(css("tbody tr > :not(:last-child)")).join("|")
}

const heading =
  "tag,finding,diameter_cm,likely_species,noted_quadrat,tapes,tags_read,east_m,north_m,set_aside"

// The download's rows, under its heading. It leaves the tab on the screen that it was on.
pub fn downloaded_rows(tab: BrowserTab) -> List<Text> {
  was_in_register = tab.count(css(".register")) > 0
  if not was_in_register { tab.click("Register") }
  tab.click("Download my records")
  if not was_in_register { tab.click("Identify a trunk") }
  file = tab.downloads().last() else panic("the button downloads a file")
  rows = csv.rows(file.text(), ',').map(cells => cells.join(","))
  expect rows[0] == heading
  rows[1..]
}
