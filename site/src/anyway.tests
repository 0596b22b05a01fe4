// Recording a stem that "Check first" names, though it isn't a candidate.
import test_tabs { BrowserTab, css }
import ./samples { beech_tapes, from_beech, three_tags }
import ./worker {
  downloaded_rows, find_in_register, its_2075, offered, open_after_sapling, open_blank_sheet,
  open_with_trunk, register_row, take_back, tape_afresh, tape_untagged, to_check, totals,
  type_trunk, verdict,
}

with test_tabs

const anyway = "Record as 2075 anyway"

fn row_with(tape_c: Str, tags: Str, set_aside: Str) -> Text {
  tapes = "4.40 m to 2341; 0.80 m to 2077; {tape_c} m to 2093"
  "2075,Retagged,29.8,beech,,{tapes},{tags},,,{set_aside}"
}

test "a beech that has shrunk is recorded with its true diameter, and can be taken back" {
  tab = open_with_trunk("27.5", "beech", beech_tapes)
  line = "A stem of another diameter would fit. {its_2075}"
  expect verdict(tab) == "No candidate fits" and offered(tab).is_empty() and to_check(tab) == [line]
  tab.click(anyway)
  expect tab.is_visible("Recorded as 2075")
  tab.reload()
  expect tab.is_visible("Recorded as 2075")
  find_in_register(tab, "2075")
  expect totals(tab) == ["2,400", "1,191", "1,209", "1", "0"]
  expect downloaded_rows(tab) == ["2075,Retagged,27.5,beech,,{from_beech},{three_tags},,,diameter"]

  take_back(tab, "2075")
  expect totals(tab) == ["2,400", "1,190", "1,210", "0", "0"]
  tab.click("Identify a trunk")
  expect to_check(tab) == [line]
}

test "a tape that's set aside stays in the record, and Undo brings back the sheet and the line" {
  tab = open_with_trunk("29.8", "beech", beech_tapes[..2] + [("5.53", "2093")])
  line = "A stem would fit without neighbor C. {its_2075}"
  expect to_check(tab) == [line]
  tab.click(anyway)
  expect downloaded_rows(tab) == [row_with("5.53", "2341; 2077", "5.53 m to 2093")]
  tab.click("Undo")
  expect to_check(tab) == [line] and tab.value("Distance (m) to C") == "5.53"
  tab.type("Distance (m) to C", "4.53")
  tab.click("Record as 2075")
  expect downloaded_rows(tab) == [row_with("4.53", three_tags, "")]
}

test "two lines that name one stem each set aside their own entry, and leave the tolerances" {
  tab = open_with_trunk("29.8", "beech", beech_tapes[..2] + [("4.98", "2093")])
  expect to_check(tab) == [
    "A stem would fit without neighbor C. {its_2075}",
    "A stem would fit with wider tolerances. {its_2075}",
  ]
  expect tab.texts(css(".doubts button")) == [anyway, anyway]
  (line, tags, set_aside) = each((1, "2341; 2077", "4.98 m to 2093"), (2, three_tags, "tolerances"))
  tab.click(css(".doubts li:nth-child({line}) button"))
  expect downloaded_rows(tab) == [row_with("4.98", tags, set_aside)]
  tab.click("Undo")
  tab.click("Tolerances")
  sliders = ["Tape and map error", "Diameter error", "Growth allowed"]
  expect sliders.map(slider => tab.value(slider)) == ["30", "5", "100"]
}

test "a species that's set aside is in the download, and the register keeps its own" {
  tab = open_with_trunk("29.8", "red oak", beech_tapes)
  expect to_check(tab) == ["A stem of another species would fit. {its_2075}"]
  tab.click(anyway)
  expect register_row(tab, "2075") == "2075|beech|E4|98.35|68.46|28.7|29.8|Retagged"
  expect downloaded_rows(tab) == ["2075,Retagged,29.8,red oak,,{from_beech},{three_tags},,,species"]
}

test "so is a quadrat" {
  tab = open_with_trunk("29.8", "beech", beech_tapes)
  tab.type("Quadrat", "E2")
  expect to_check(tab) == ["A stem in another quadrat would fit. {its_2075}"]
  tab.click(anyway)
  expect register_row(tab, "2075") == "2075|beech|E4|98.35|68.46|28.7|29.8|Retagged"
  expect downloaded_rows(tab) == ["2075,Retagged,29.8,beech,E2,{from_beech},{three_tags},,,quadrat"]
}

test "an untagged neighbor can be set aside, and nothing changes until that's saved" {
  tab = open_with_trunk("29.8", "beech", beech_tapes)
  tape_untagged(tab, "D", "2", "hemlock", "5.5")
  line = "A stem would fit without neighbor D. {its_2075}"
  expect to_check(tab) == [line]
  tab.set_storage_full(true)
  tab.click(anyway)
  expect tab.has_text(css(".toast"), "couldn't be saved")
  expect to_check(tab) == [line] and tab.stored(:unsent, "census") is none

  tab.set_storage_full(false)
  tab.click(anyway)
  hemlock = "2.00 m to untagged hemlock of 5.5 cm"
  expect downloaded_rows(tab)
    == ["2075,Retagged,29.8,beech,,{from_beech}; {hemlock},{three_tags},,,{hemlock}"]
}

test "the right tape is set aside when a line above it is left out" {
  tab = open_with_trunk("29.8", "beech", [
    ("", "2084"), ("5.53", "2093"), ("4.4", "2341"), ("0.8", "2077"),
  ])
  expect to_check(tab) == ["A stem would fit without neighbor B. {its_2075}"]
  tab.click(anyway)
  expect downloaded_rows(tab)[0].ends_with(",2341; 2077; 2084,,,5.53 m to 2093")
}

test "practice records anyway in its own census" {
  tab = test_tabs.open_tab("/")
  tab.press_in("Tape red maple 2341", "enter")
  tab.press_in("Tape white pine 2093", "enter")
  tab.type("Diameter (cm)", "27.5")
  expect to_check(tab).has("A stem of another diameter would fit. {its_2075}")
  tab.click(anyway)
  expect tab.is_visible("That's right.")
  expect tab.is_visible("Practice only: this isn't in your records.")
  tab.click("Register")
  expect totals(tab) == ["2,400", "1,190", "1,210", "0", "0"]
}

test "a stem whose tag was read on a neighbor is named, but can't be recorded" {
  (distance, neighbor) = each(("", "the neighbor tagged 2075"), ("1.45", "neighbor D"))
  tab = open_with_trunk("29.8", "beech", beech_tapes + [(distance, "2075")])
  expect to_check(tab) == ["A stem would fit without {neighbor}. {its_2075}"]
  expect tab.texts(css(".findings button")) == ["Record as a new tree"]
}

test "two tabs can't both record one stem anyway, even if one missed the other's record" {
  (first, second) =
    (open_with_trunk("27.5", "beech", beech_tapes), open_with_trunk("29.8", "red oak", beech_tapes))
  first.click(anyway)
  expect not second.is_visible(anyway)
  saved = first.stored(:unsent, "census")
  first.click("Undo")
  second.store(:unsent, "census", saved, is_heard: false)
  second.click(anyway)
  expect second.has_text(css(".toast"), "2075 has just been recorded for another trunk.")
  expect second.stored(:unsent, "census") == saved
}

test "a new tree has nothing set aside, and is still placed by the worker's own tolerance" {
  tab = open_blank_sheet()
  tab.click("Tolerances")
  tab.type("Tape and map error", "5")
  type_trunk(tab, "5.5", "beech", [("2.32", "2341"), ("2.98", "2077"), ("3.78", "2093")])
  expect verdict(tab) == "No candidate fits" and not tab.is_visible("Check first")
  tab.click("Record as a new tree")
  expect tab.is_visible("It has no place yet.")
  tape_afresh(tab, [("2.52", "2341"), ("3.29", "2098"), ("3.98", "2093")])
  tab.click("Save its place")
  expect downloaded_rows(tab)[0].ends_with(",100.50,71.50,")
}

const uncounted = "3093 isn't counted as found, since its tape was set aside."

// 3093 stands 75 m away.
const misread_tapes: List<(Str, Str)> = beech_tapes[..2] + [("4.53", "3093")]

fn remarks(tab: BrowserTab) -> List<Text> { tab.texts(css(".outcome > p:not(.tag)")) }

const counts_as_found = "2075 now counts as found in 2027, and won't be offered again."

test "a misread tag that's set aside doesn't make its tree found, and the outcome says so" {
  tab = open_with_trunk("29.8", "beech", misread_tapes)
  tab.click(anyway)
  expect remarks(tab) == [counts_as_found, uncounted]
  tab.reload()
  expect remarks(tab) == [counts_as_found, uncounted]
  expect register_row(tab, "3093").ends_with("|Not found yet")
  expect totals(tab) == ["2,400", "1,191", "1,209", "1", "0"]
  tapes = "4.40 m to 2341; 0.80 m to 2077; 4.53 m to 3093"
  expect downloaded_rows(tab) == ["2075,Retagged,29.8,beech,,{tapes},2341; 2077,,,4.53 m to 3093"]

  tab.click("Mark found: 3093")
  tab.click("Identify a trunk")
  expect remarks(tab) == [counts_as_found]
}

test "nor does another line that repeats it" {
  tab = open_with_trunk("29.8", "beech", misread_tapes + [(each("", "4.5"), "3093"), ("", "2084")])
  tab.click(anyway)
  expect remarks(tab) == [counts_as_found, uncounted]
  expect downloaded_rows(tab)[0].ends_with(",2341; 2077; 2084,,,4.53 m to 3093")
}

test "a stem whose tag was set aside is still offered at its own trunk, in practice too" {
  tab = test_tabs.open_tab("/")
  if each(true, false) { tab.click("My own trunk") }
  type_trunk(tab, "29.8", "beech", beech_tapes + [("5.13", "2080")])
  tab.click(anyway)
  expect tab.is_visible("2080 isn't counted as found, since its tape was set aside.")
  tab.click("Next trunk")
  type_trunk(tab, "29.0", "beech", [("4.29", "2341"), ("1.28", "2077"), ("3.14", "2093")])
  expect verdict(tab) == "Only 2080 fits"
}

test "a tree that was found already stays found when its tape is set aside" {
  tab = open_with_trunk("29.8", "beech", beech_tapes[..2] + [("4.98", "2093")])
  tab.click(css(".doubts li:first-child button"))
  expect remarks(tab) == [counts_as_found]
  expect register_row(tab, "2093").ends_with("|Found by the crew")
  expect downloaded_rows(tab)[0].ends_with(",2341; 2077,,,4.98 m to 2093")
}

test "a new tree whose tape was set aside isn't called missing, even once it's taken back" {
  tab = open_after_sapling()
  type_trunk(tab, "29.8", "beech", beech_tapes + [("9", "5001")])
  tab.click(anyway)
  expect remarks(tab) == [counts_as_found]
  expect downloaded_rows(tab)[1].ends_with(",{three_tags},,,9.00 m to 5001")
  take_back(tab, "5001")
  tab.click("Identify a trunk")
  expect remarks(tab) == [counts_as_found]
}

test "wider tolerances allow look-alikes, and leave the worker's own setting off" {
  tab = open_blank_sheet()
  tab.click("Tolerances")
  tab.type("Tape and map error", "10")
  tab.click("Allow look-alike species")
  type_trunk(tab, "13.4", "sugar maple", [("7.98", "2042"), ("7.91", "2077"), ("8.39", "2082")])
  expect to_check(tab)
    == ["A stem would fit with wider tolerances. It's 2058, a red maple, 12.4 cm in 2022."]
  tab.click("Record as 2058 anyway")
  expect not tab.is_checked("Allow look-alike species")
  tapes = "7.98 m to 2042; 7.91 m to 2077; 8.39 m to 2082"
  expect downloaded_rows(tab)
    == ["2058,Retagged,13.4,sugar maple,,{tapes},2042; 2077; 2082,,,tolerances"]
}

test "an older record that counted a tag that it set aside stays as it is" {
  tape = "4.53 m to 3093"
  older =
    `{"tag":2080,"finding":"retagged","tapes":"TAPE","tagged_neighbors":[3093],"set_aside":"TAPE"}`
  tab = open_with_trunk("29.8", "beech", misread_tapes)
  tab.store(:unsent, "census", "\{\"entries\":[{older.replace("TAPE", tape)}]}")
  tab.click(anyway)
  expect remarks(tab) == [counts_as_found]
  expect register_row(tab, "3093").ends_with("|Tag read")
  expect downloaded_rows(tab)[0] == "2080,Retagged,,,,{tape},3093,,,{tape}"
}
