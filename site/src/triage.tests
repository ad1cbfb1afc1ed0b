import test_tabs { open_tab }
import ./helpers { add_report, column, merge_cards }

with test_tabs

test "a stray number doesn't reopen a bug" {
  text = each(
    "Two copies of my notes\nBrowser: Firefox\nVersion: 121.0\nApp version: 2.9.1",
    "Two copies of my notes\n- OS: macOS\n- Browser: chrome\n- Version: 120",
    "I haven't updated to 2.10 yet.",
    "Fieldnote 2.9.1 makes two copies of my notes. My iPhone is on 17.2.",
    "Version: 2.10.1\nVersion: 2.9.1\nTwo copies of my notes",
  )
  tab = open_tab("/")
  add_report(tab, text)
  merge_cards(tab, 18, 4)
  expect column(tab, "fixed") == "#4" and column(tab, "inbox") == "#17 #16 #15 #14 #12"
}

test "a stated version reopens a bug at once" {
  tab = open_tab("/")
  add_report(tab, "Version: 2.10.1\nTwo copies of my notes")
  merge_cards(tab, 18, 4)
  expect column(tab, "confirmed") == "#4 #6 #13 #11"
}
