import test_tabs { becomes_true, css, open_tab }
import ./helpers { add_report, column, on_card }
import ./rules/card { Stage }

with test_tabs

test "a first visit shows the sample, with each column in its order" {
  tab = open_tab("/")
  expect tab.texts(css(".totals")) == ["17 reports on 12 cards · 1 came back"]
  expect tab.texts(css("h2 .count")) == ["5", "3", "1", "1", "2"]
  expect column(tab, "inbox") == "#17 #16 #15 #14 #12"
  expect column(tab, "confirmed") == "#6 #13 #11"
  expect column(tab, "verified") == "#1 #3"
}

test "a card gives its people, its versions, its error and its fix" {
  tab = open_tab("/")
  expect on_card(tab, 8, ".headcount") == "2 reporters in 3 reports"
  expect on_card(tab, 8, ".people [title]") == "PN | LB"
  expect on_card(tab, 14, ".headcount") == "Unsigned"
  expect on_card(tab, 6, ".versions") == "2.8.2 – 2.10.0"
  expect on_card(tab, 15, ".versions") == "2.10.1 (guess)"
  expect on_card(tab, 1, ".error") == "UploadError: attachment rejected with status 413"
  expect on_card(tab, 6, ".facts .badge") == "Back after 2.9.1 fix"
  expect on_card(tab, 4, ".facts .badge") == "Fixed in 2.10.0"
}

test "a card shows its reporter's error, and not the one in a form's comment" {
  tab = open_tab("/")
  add_report(tab, "<!-- Such as TypeError: x is undefined -->\nIt's stuck\nRangeError: too wide")
  expect on_card(tab, 18, ".error") == "RangeError: too wide"
}

test "a search finds words, people and merged reports' numbers" {
  tab = open_tab("/")
  (query, found) = each(("PRIYA", "#8 #3"), ("priya welcome", "#3"), ("#2", "#1"), ("zebra", ""))
  tab.type("Search", query)
  expect tab.texts(css(".card-number")).join(" ") == found
  expect tab.texts(css("#column-inbox .vacant")) == ["No card here matches."]
}

test "on a phone, the page fits and each column is a tap away" {
  tab = open_tab("/")
  tab.resize(390, 800)
  expect not tab.overflows_horizontally(css("html"))
  tab.click("Go to Verified")
  expect becomes_true(2s, () => tab.bounding_box(css("#column-verified")).x < 100.0)
}

// A test can't read a button's color, but its height includes the colored line along its top.
test "wherever the column buttons show, they're laid out as on a phone" {
  tab = open_tab("/")
  buttons = Stage.all.map(stage => "Go to {stage.label}")
  tab.resize(390, 800)
  height = tab.bounding_box(buttons[0]).height
  for width in [390, 641, 700, 768] {
    tab.resize(width, 800)
    boxes = buttons.map(button => tab.bounding_box(button))
    expect boxes[0].x == 12.0 and (boxes[4].x + boxes[4].width).round() == F64(width - 12)
    for at in 1..boxes.size {
      expect (boxes[at].x - boxes[at - 1].x - boxes[at - 1].width).round() == 4.0
    }

    expect boxes.all(box => box.height == height)
  }

  tab.resize(769, 800)
  expect not tab.is_visible("Go to Inbox")
}

test "random clicking and typing breaks nothing" {
  set_time_limit(120s)
  open_tab("/").run_random_steps(80)
}

test "a thousand reports are counted and searched, though few are drawn" {
  set_time_limit(120s)
  tab = open_tab("/")
  tab.paste("New reports", List.filled_by(1000, n => "Gadget{n}x is stuck").join("\n---\n"))
  tab.click("Add 1,000 reports")
  expect tab.texts(css("#column-inbox .count")) == ["1005"] and tab.count(css(".bug")) < 100
  tab.type("Search", "gadget0x")
  expect column(tab, "inbox") == "#18"
}

test "the browser asks before a reload just when something would be lost" {
  set_time_limit(120s)
  (is_added, is_full) = (each(true, false), each(true, false))
  tab = open_tab("/")
  tab.set_storage_full(is_full)
  tab.type("New reports", "A long report")
  if is_added { tab.click("Add 1 report") }
  tab.reload()

  was_kept = on_card(tab, 18, "h3") == "A long report"
  expect was_kept == (is_added and not is_full)
  expect tab.browser_messages().has("Leave site?") == not was_kept
}
