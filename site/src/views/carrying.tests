import test_tabs { BrowserTab, becomes_true, css, open_blank_tab, open_tab, wait }
import ../helpers { column }

with test_tabs

fn open_wide() -> BrowserTab {
  tab = open_tab("/")
  tab.resize(1440, 900)
  tab
}

// Picks a card up by its title, and holds it over a target.
fn carry(tab: BrowserTab, id: Int, over: Str) {
  tab.point_at(css("#card-{id}"), 40.0, 20.0)
  tab.pointer_down()
  tab.point_at(css("#card-{id}"), 60.0, 30.0)
  tab.point_at(css(over), 30.0, 15.0)
}

test "dropping a card on another merges them, as it said it would" {
  tab = open_wide()
  carry(tab, 17, "#card-1")
  expect tab.texts(css(".likely .card-number")) == ["#1"]
  expect tab.texts(css(".carried p")) == ["#1 reopens: 2.10.1 already has the 2.9.0 fix."]
  tab.pointer_up()
  expect column(tab, "confirmed") == "#1 #6 #13 #11"
  expect tab.count(css(".carried, dialog")) == 0
}

test "dropping a fixed card on an old report leaves it fixed" {
  tab = open_wide()
  carry(tab, 4, "#card-16")
  tab.pointer_up()
  expect column(tab, "fixed") == "#4" and column(tab, "inbox") == "#17 #15 #14 #12"
}

test "dropping a card on a column moves it" {
  tab = open_wide()
  carry(tab, 17, "#column-fixing .landing")
  tab.pointer_up()
  expect column(tab, "fixing") == "#8 #17"
}

test "a drag that's escaped, or ends nowhere or where it began, changes nothing" {
  tab = open_wide()
  carry(tab, 17, "#card-1")
  tab.press("escape")
  tab.pointer_up()
  for over in ["h1", "#card-17"] {
    carry(tab, 17, over)
    tab.pointer_up()
  }

  expect tab.is_disabled("Undo") and tab.count(css(".carried, dialog")) == 0
}

test "a card that another tab merges during the drag isn't merged again" {
  (tab, other) = (open_wide(), open_wide())
  carry(tab, 17, "#card-8")
  other.click("Merge #17 with #1")
  tab.pointer_up()
  expect tab.texts(css(".totals")) == ["17 reports on 11 cards · 2 came back"]
}

test "a finger rests on a card to lift it" {
  tab = open_blank_tab()
  tab.add_touch_screen()
  tab.resize(1440, 900)
  tab.visit("/")
  tab.finger_down(css("#card-17"), 40.0, 20.0)
  wait(1s)
  tab.finger_move(css("#card-1"), 40.0, 20.0)
  tab.finger_up()
  expect column(tab, "verified") == "#3"
}

test "a card that's held at the window's edge scrolls the board" {
  tab = open_tab("/")
  tab.resize(800, 900)
  carry(tab, 17, "#board")
  tab.point_at(css("#board"), 795.0, 600.0)
  expect becomes_true(3s, () => tab.texts(css(".carried p")) == ["Move to Verified"])
}
