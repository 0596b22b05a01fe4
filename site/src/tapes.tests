// A record keeps every line that has a distance, even one that the search leaves out.
import test_tabs { BrowserTab }
import ./worker {
  beech_tapes, downloaded_rows, open_after_sapling, open_with_beech, sapling_stands, sapling_tapes,
  tape_afresh, tape_tagged, type_sapling, type_trunk, whereabouts,
}

with test_tabs

const three_tapes = "4.40 m to 2341; 0.80 m to 2077; 4.53 m to 2093"
const to_sapling = "2.52 m to 2341; 2.98 m to 2077; 3.98 m to 2093"

fn last_row(tab: BrowserTab) -> Text {
  tab.click("Register")
  downloaded_rows(tab).last() else panic("there's a record")
}

test "a stem that's recorded anyway keeps the tapes that were left out" {
  tab = open_after_sapling(tapes: 2)
  type_trunk(tab, "27.5", "beech", beech_tapes)
  tape_tagged(tab, "D", "3.72", "5001")
  tape_tagged(tab, "E", "3.105", "2098")
  tape_tagged(tab, "F", "6.1", "9999")
  tab.click("Record as 2075 anyway")
  left_out = "left out: 3.72 m to 5001; left out: 3.105 m to 2098; left out: 6.1 m to 9999"
  expect last_row(tab)
    == "2075,Retagged,27.5,beech,,{three_tapes}; {left_out},2341; 2077; 2093; 5001; 2098,,,diameter"
}

test "so do a candidate and a new tree, in the sheet's order" {
  tab = open_with_beech()
  tab.click("Add a neighbor")
  tab.type("Distance (m) to A", "2")
  tab.type("Species of A", "hemlock")
  tab.type("Diameter (cm) of A", "400")
  tape_tagged(tab, "B", "4.4", "2341")
  tape_tagged(tab, "C", "0.8", "2077")
  tape_tagged(tab, "D", "", "2093")
  tab.click("Record as 2075")
  tab.click("Next trunk")
  type_sapling(tab)
  tape_tagged(tab, "D", "3.105", "2098")
  tab.click("Record as a new tree")
  tab.click("Register")
  hemlock = "left out: 2 m to untagged hemlock of 400 cm"
  expect downloaded_rows(tab) == [
    "2075,Retagged,29.8,beech,,{hemlock}; 4.40 m to 2341; 0.80 m to 2077,2341; 2077; 2093,,,",
    "5001,New tree,5.5,beech,,{to_sapling}; left out: 3.105 m to 2098,2341; 2077; 2093; 2098,100.50,71.50,",
  ]
}

test "so does Place it, which places the tree without them" {
  tab = open_after_sapling(tapes: 2)
  others: List<(Str, Str)> = [(" 1,0 ", " 5001 "), ("2", ""), ("9", "2341")]
  tape_afresh(tab, others[..2] + sapling_tapes + others[2..])
  expect whereabouts(tab) == sapling_stands
  tab.click("Save its place")
  first = "left out: 1,0 m to 5001; left out: 2 m to untagged tree"
  expect last_row(tab)
    == "5001,New tree,5.5,beech,,{first}; {to_sapling}; left out: 9 m to 2341,2341; 2077; 2093,100.50,71.50,"
}
