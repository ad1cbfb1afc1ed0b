import test_tabs { open_tab, role }
import ../helpers { column }

with test_tabs

test "keys undo and redo, but not while someone is typing" {
  tab = open_tab("/")
  tab.click("Merge #17 with #1")
  tab.press("ctrl+z")
  expect column(tab, "verified") == "#1 #3"
  tab.press("ctrl+shift+z")
  tab.press("n")
  expect tab.is_focused("New reports") and tab.value("New reports") == ""
  tab.press("ctrl+z")
  expect column(tab, "verified") == "#3"
}

test "the help's example is read as it says" {
  tab = open_tab("/")
  tab.press("?")
  tab.click("Got it")
  tab.type("New reports", example)
  expect tab.is_visible("Ana Ruiz · 2.10.1") and tab.is_visible("Unsigned · 2.9 (guess)")
}

test "the help explains replies" {
  tab = open_tab("/")
  tab.click("Help")
  for words in ["Please update", "Which version?", "Not fixed", "Bcc", "mark it as sent"] {
    expect tab.has_text(role(:dialog), words)
  }
}
