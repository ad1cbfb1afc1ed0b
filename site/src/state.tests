import test_tabs { open_tab, role }
import ./helpers { add_report, column }

with test_tabs

test "changes are undone and redone one at a time" {
  tab = open_tab("/")
  add_report(tab, "One")
  add_report(tab, "Two")
  tab.click("Undo that")
  expect column(tab, "inbox") == "#18 #17 #16 #15 #14 #12"
  tab.click("Undo")
  expect column(tab, "inbox") == "#17 #16 #15 #14 #12" and tab.is_disabled("Undo")
  tab.click("Redo")
  tab.reload()
  expect column(tab, "inbox") == "#18 #17 #16 #15 #14 #12"
}

test "two tabs add to one board, and neither can undo the other's work" {
  (first, second) = (open_tab("/"), open_tab("/"))
  first.type("New reports", "One")
  add_report(second, "Two")
  first.click("Add 1 report")
  expect column(second, "inbox") == "#19 #18 #17 #16 #15 #14 #12"
  expect second.is_disabled("Undo") and not second.is_visible("Undo that")
}

test "if the browser's storage is full, the page says so and still shows the report" {
  tab = open_tab("/")
  tab.set_storage_full(true)
  add_report(tab, "One")
  expect tab.has_text(role(:alert), "couldn't be saved")
  expect column(tab, "inbox") == "#18 #17 #16 #15 #14 #12"
}
