// What the page says once a trunk is recorded, above all about a tag whose tape was set aside.
import test_tabs { BrowserTab, css }
import ./samples { beech_tapes, three_tags }
import ./worker {
  anyway, downloaded_rows, open_after_sapling, open_with_trunk, register_row, take_back, totals,
  type_trunk, verdict,
}

with test_tabs

const uncounted = "3093 isn't counted as found, since its tape was set aside."
const counts_as_found = "2075 now counts as found in 2027, and won't be offered again."

// 3093 stands 75 m away.
const misread_tapes: List<(Str, Str)> = beech_tapes[..2] + [("4.53", "3093")]

fn remarks(tab: BrowserTab) -> List<Text> { tab.texts(css(".outcome > p:not(.tag)")) }

test "a misread tag that's set aside doesn't make its tree found, and the outcome says so" {
  tab = open_with_trunk("29.8", "beech", misread_tapes)
  tab.click(anyway)
  expect remarks(tab) == [counts_as_found, uncounted]
  tab.reload()
  expect remarks(tab) == [counts_as_found, uncounted]
  expect register_row(tab, "3093").ends_with("|Not found yet")
  expect totals(tab) == ["2,400", "1,191", "1,209", "1", "0"]
  tapes = "4.40 m to 2341; 0.80 m to 2077; 4.53 m to 3093"
  expect downloaded_rows(tab) == ["2075,Retagged,29.8,beech,,{tapes},2341; 2077,,,4.53 m to 3093"]

  tab.click("Mark found: 3093")
  tab.click("Identify a trunk")
  expect remarks(tab) == [counts_as_found]
}

test "nor does another line that repeats it" {
  tab = open_with_trunk("29.8", "beech", misread_tapes + [(each("", "4.5"), "3093"), ("", "2084")])
  tab.click(anyway)
  expect remarks(tab) == [counts_as_found, uncounted]
  expect downloaded_rows(tab)[0].ends_with(",2341; 2077; 2084,,,4.53 m to 3093")
}

test "a stem whose tag was set aside is still offered at its own trunk, in practice too" {
  tab = test_tabs.open_tab("/")
  if each(true, false) { tab.click("My own trunk") }
  type_trunk(tab, "29.8", "beech", beech_tapes + [("5.13", "2080")])
  tab.click(anyway)
  expect tab.is_visible("2080 isn't counted as found, since its tape was set aside.")
  tab.click("Next trunk")
  type_trunk(tab, "29.0", "beech", [("4.29", "2341"), ("1.28", "2077"), ("3.14", "2093")])
  expect verdict(tab) == "Only 2080 fits"
}

test "a tree that was found already stays found when its tape is set aside" {
  tab = open_with_trunk("29.8", "beech", beech_tapes[..2] + [("4.98", "2093")])
  tab.click(css(".doubts li:first-child button"))
  expect remarks(tab) == [counts_as_found]
  expect register_row(tab, "2093").ends_with("|Found by the crew")
  expect downloaded_rows(tab)[0].ends_with(",2341; 2077,,,4.98 m to 2093")
}

test "a new tree whose tape was set aside isn't called missing, even once it's taken back" {
  tab = open_after_sapling()
  type_trunk(tab, "29.8", "beech", beech_tapes + [("9", "5001")])
  tab.click(anyway)
  expect remarks(tab) == [counts_as_found]
  expect downloaded_rows(tab)[1].ends_with(",{three_tags},,,9.00 m to 5001")
  take_back(tab, "5001")
  tab.click("Identify a trunk")
  expect remarks(tab) == [counts_as_found]
}

test "an older record that counted a tag that it set aside stays as it is" {
  tape = "4.53 m to 3093"
  older =
    `{"tag":2080,"finding":"retagged","tapes":"TAPE","tagged_neighbors":[3093],"set_aside":"TAPE"}`
  tab = open_with_trunk("29.8", "beech", misread_tapes)
  tab.store(:unsent, "census", "\{\"entries\":[{older.replace("TAPE", tape)}]}")
  tab.click(anyway)
  expect remarks(tab) == [counts_as_found]
  expect register_row(tab, "3093").ends_with("|Tag read")
  expect downloaded_rows(tab)[0] == "2080,Retagged,,,,{tape},3093,,,{tape}"
}
