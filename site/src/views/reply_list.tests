import json
import test_tabs { css, open_tab, wait }
import ../helpers { group_button, in_reply_list, is_inside, total_owed }
import ../reading/pasted { read_report }
import ../rules/board { Board }
import ../rules/version { Version }

with test_tabs

const nothing_owed = "Nothing is owed. Replies fall due when a bug is fixed, or comes back."

test "the top bar's total ignores a search, and its list is marked and undone in one step" {
  set_time_limit(120s)
  (width, height) = each((1440, 900), (390, 800))
  tab = open_tab("/")
  tab.resize(width, height)
  expect total_owed(tab) == "6 replies owed"
  tab.type("Search", "dark")
  expect total_owed(tab) == "6 replies owed" and is_inside(tab, css("#replies-owed"), css("html"))

  in_reply_list(tab, () => {
    wait(1s)
    expect tab.texts(css(".listed .number")) == ["#1", "#3", "#4", "#6"]
    expect tab.bounding_box(css("dialog")).x >= 0.0 and not tab.is_visible(nothing_owed)
    expect not tab.overflows_horizontally(css("dialog, dialog *"))
    tab.click(group_button("Not fixed on #6", "Copy addresses"))
    expect tab.copied() == "hana@example.com"
    tab.click("Mark all as sent")
    expect tab.is_visible(nothing_owed) and tab.count(css(".listed")) == 0
  })

  expect total_owed(tab) == "0 replies owed"
  tab.click("Undo")
  expect total_owed(tab) == "6 replies owed" and tab.is_disabled("Undo")
}

test "at any width, the total covers neither the page's name nor its buttons" {
  tab = open_tab("/")
  for width in [390, 641, 700, 769, 800, 1000] {
    tab.resize(width, 800)
    (name, more) = (tab.bounding_box(css("h1")), tab.bounding_box("More"))
    expect not tab.overflows_horizontally(css("html, header, hgroup"))
    expect not name.overlaps(tab.bounding_box(css(".finders"))) and more.y < name.y + name.height
  }
}

test "a long list draws few of its groups, and marks them all" {
  set_time_limit(120s)
  var bugs = Board()
  for n in 0..300 {
    id = bugs.add(read_report("From: user{n}@example.com\nGadget{n}x is stuck"), "Stuck")
    bugs.move(id, :fixed, fix: Version.parse("2.10"))
  }

  tab = open_tab("/")
  tab.store(:unsent, "board", json.encode(bugs))
  expect total_owed(tab) == "300 replies owed"
  in_reply_list(tab, () => {
    expect tab.count(css(".listed")) < 50
    tab.scroll_by(css("dialog"), 0.0, 100_000.0)
    wait(1s)
    expect tab.texts(css(".listed .number")).last() == "#300"
    tab.click("Mark all as sent")
  })

  expect total_owed(tab) == "0 replies owed"
}
