import test_tabs { css, open_tab }
import ../helpers { add_report, column }

with test_tabs

test "the sample makes way for an empty board, once that's confirmed" {
  tab = open_tab("/")
  tab.click("Start your own board")
  tab.click("Cancel")
  expect column(tab, "fixing") == "#8"
  tab.click("Start your own board")
  tab.click("Replace the board")
  tab.reload()
  expect tab.count(css(".vacant")) == 5 and not tab.is_visible("Start your own board")
  add_report(tab, "The first")
  expect column(tab, "inbox") == "#1"
}

test "a downloaded board opens in another browser" {
  tab = open_tab("/")
  tab.click("Merge #17 with #1")
  tab.click("More")
  tab.click("Download this board")
  other = open_tab("/", browser: "laptop")
  other.add_file("board.json", "application/json", tab.downloads()[0].body)
  other.type(css("input[type=file]"), "board.json")
  other.click("Replace the board")
  expect column(other, "confirmed") == "#1 #6 #13 #11"
}

test "a file that isn't a board changes nothing" {
  tab = open_tab("/")
  tab.add_file("other.json", "application/json", each(`{"name": "x"}`, "hello").bytes)
  tab.type(css("input[type=file]"), "other.json")
  expect tab.is_visible("other.json isn't a board that was downloaded from here.")
  expect tab.is_disabled("Undo")
}

test "the page says so if the saved board is damaged" {
  tab = open_tab("/")
  tab.store(:unsent, "board", "[")
  expect tab.has_text(css(".notice"), "can't be read")
}
