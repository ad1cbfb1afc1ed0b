import json
import test_tabs { css, open_tab }
import ../helpers { column, on_card }
import ../rules/board { Board }

with test_tabs

const two = "From: Ana\nVersion: 3.1\nThe clock runs backward\n---\nThe bell is silent"

test "pasted reports are previewed, added once and kept after a reload" {
  tab = open_tab("/")
  tab.type("Search", "zebra")
  tab.type("New reports", two)
  expect tab.texts(css(".preview small")) == ["Ana · 3.1", "Unsigned · no version"]
  tab.click("Add 2 reports")
  tab.press_in("New reports", "ctrl+enter")
  expect column(tab, "inbox") == "#19 #18 #17 #16 #15 #14 #12"
  tab.reload()
  expect on_card(tab, 18, "h3") == "The clock runs backward"
}

test "a report with dashes of its own can be kept whole" {
  tab = open_tab("/")
  tab.type("New reports", two)
  tab.click("This is one report, dashes and all")
  tab.click("Add 1 report")
  expect column(tab, "inbox") == "#18 #17 #16 #15 #14 #12"
  tab.type("New reports", two)
  expect tab.is_visible("Add 2 reports")
}

test "a paste elsewhere on the page joins what's half written, but not one in another field" {
  tab = open_tab("/")
  tab.type("New reports", "First")
  tab.paste(css("h1"), "Second")
  tab.paste("Search", "Third")
  expect tab.texts(css(".preview strong")) == ["First", "Second"]
}

test "each dropped text file is one report" {
  tab = open_tab("/")
  tab.add_file("a.txt", "text/plain", two.bytes)
  tab.add_file("b.png", "image/png", [0x89, 0xff])
  tab.drop_files("New reports", ["a.txt", "b.png"])
  expect column(tab, "inbox") == "#18 #17 #16 #15 #14 #12"
  expect tab.is_visible("b.png has no text to read.")
}

test "a file, or a paste that's kept whole, is saved exactly as it came" {
  text = "\n  The bell\t\n---\n\nis silent  \n\n"
  tab = open_tab("/")
  if each("file", "paste") == "file" {
    tab.add_file("a.txt", "text/plain", text.bytes)
    tab.drop_files("New reports", ["a.txt"])
  } else {
    tab.paste("New reports", text)
    tab.click("This is one report, dashes and all")
    tab.click("Add 1 report")
  }

  saved = json.decode<Board>(tab.stored(:unsent, "board") else "")
  expect saved.entries.get(18)?.report.text == text
}

test "the hint's dashes are near the start of a line, so no width breaks them" {
  hint = open_tab("/").attribute("New reports", "placeholder") else ""
  expect hint.lines() == ["Paste reports here, or drop text files.", "Put --- between two reports."]
}
