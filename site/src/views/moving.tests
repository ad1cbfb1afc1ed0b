import test_tabs { BrowserTab, css, open_tab, role }
import ../helpers { add_report, column, on_card }

with test_tabs

fn move(tab: BrowserTab, id: Int, stage: Str) {
  tab.click("Move #{id}")
  tab.click(role(:menuitemradio, stage))
}

test "a card goes from the inbox to verified, and is asked for its fix once" {
  tab = open_tab("/")
  move(tab, 12, "Confirmed")
  move(tab, 12, "Fixing")
  expect column(tab, "fixing") == "#8 #12"
  move(tab, 12, "Fixed")
  tab.type("Fixed in", "v2.11")
  tab.click("Mark as fixed")
  move(tab, 12, "Verified")
  expect column(tab, "verified") == "#1 #12 #3"
  expect on_card(tab, 12, ".facts .badge") == "Fixed in 2.11"
}

test "a fix has to be a version, and later than every report" {
  (typed, problem) = each(
    ("", "Give a version number, such as 2.10.3."),
    ("next week", "Give a version number, such as 2.10.3."),
    ("2.10.1", "Report #9 saw this bug in 2.10.1, so the fix has to be later."),
  )
  tab = open_tab("/")
  move(tab, 8, "Fixed")
  tab.type("Fixed in", typed)
  tab.click("Mark as fixed")
  expect tab.texts(css("dialog .alert")) == [problem]
  tab.click("Cancel")
  expect column(tab, "fixing") == "#8" and tab.is_disabled("Undo")
  move(tab, 11, "Fixed")
  expect tab.value("Fixed in") == ""
}

test "a bug that came back says so until it has a new fix" {
  tab = open_tab("/")
  move(tab, 6, "Fixing")
  expect on_card(tab, 6, ".facts .badge") == "Back after 2.9.1 fix"
  move(tab, 6, "Verified")
  tab.type("Fixed in", "2.10.2")
  tab.click("Mark as verified")
  expect on_card(tab, 6, ".facts .badge") == "Fixed in 2.10.2"
}

test "a stray number doesn't get a fix refused" {
  tab = open_tab("/")
  add_report(tab, "Sidebar is stuck since 10.30 this morning.")
  move(tab, 18, "Fixed")
  tab.type("Fixed in", "2.11")
  tab.click("Mark as fixed")
  expect column(tab, "fixed") == "#4 #18"
}
