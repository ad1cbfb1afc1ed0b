// Follows fixes through merges and splits: which builds have one, and which of two counts.
import test_tabs { BrowserTab, css, open_tab, role }
import ../helpers {
  add_report, came_back, click_in_sheet, column, compare, in_sheet, may_be_back, merge_cards,
  merge_report_with_4, on_card, open_card, open_with, open_with_merged_guess, still_fixed, type_fix,
}

with test_tabs

test "a finished release reopens a bug that was fixed in it or in its beta" {
  set_time_limit(120s)
  (fix, seen_in) = each(("2.10.0", "2.10.0+4512"), ("2.10-beta", "2.10"))
  tab = open_tab("/")
  in_sheet(tab, 4, () => type_fix(tab, "Change the fix", fix))
  merge_report_with_4(tab, "Version: {seen_in}")
  expect column(tab, "confirmed") == "#4 #6 #13 #11"
  expect on_card(tab, 4, ".badge") == "Back after {fix} fix"
}

test "any other build of the fix's release can't tell" {
  set_time_limit(120s)
  (fix, seen_in) = each(
    ("2.10.0", "2.10.0-rc1"),
    ("2.10.0", "2.10.0-rc1+4512"),
    ("2.10.0", "2.10.0-x64"),
    ("2.10.0+4600", "2.10.0"),
    ("2.10.0+4600", "2.10.0+4512"),
  )
  tab = open_tab("/")
  in_sheet(tab, 4, () => type_fix(tab, "Change the fix", fix))
  merge_report_with_4(tab, "Version: {seen_in}")
  expect column(tab, "fixed") == "#4" and on_card(tab, 4, ".badge") == "Fixed in {fix}"
  open_card(tab, 4)
  expect tab.texts(css("#report-18 .badge")) == ["Can't tell"]
}

test "a fix in a finished release is later than one in its beta" {
  set_time_limit(120s)
  (dropped, target) = each((4, 19), (19, 4))
  tab = open_tab("/")
  merge_report_with_4(tab, "Version: 2.10.0-beta")
  add_report(tab, "Version: 2.9.0\nNotes double up")
  in_sheet(tab, 19, () => type_fix(tab, "Fixed", "2.10.0-beta"))
  merge_cards(tab, dropped, target)
  expect column(tab, "fixed") == "#4" and on_card(tab, 4, ".badge") == still_fixed
}

test "of two fixes that tie, the one underneath counts, and a split gives each card its own back" {
  set_time_limit(120s)
  cards = [(18, "Stylus strokes lag badly", "2.11"), (19, "Pen input is slow", "2.11-x64")]
  tab = open_with(cards.map(((_, title, _)) => title))
  for (id, _, fix) in cards { in_sheet(tab, id, () => type_fix(tab, "Fixed", fix)) }

  under = each(0, 1)
  (dropped, (target, target_title, target_fix)) = (cards[1 - under].0, cards[under])
  compare(tab, dropped, target)
  expect tab.texts(css(".comparison .outcome"))
    == ["#{target} stays fixed: #{dropped} gives no version, so ask for one."]
  tab.click("Yes, merge them")
  tab.click("Close")
  expect column(tab, "fixed") == "#4 #{target}" and on_card(tab, target, "h3") == target_title
  expect on_card(tab, target, ".badge") == "Fixed in {target_fix}"

  click_in_sheet(tab, target, "Split off #{dropped}")
  for (id, _, fix) in cards { expect on_card(tab, id, ".badge") == "Fixed in {fix}" }
}

test "a closed bug joins one that came back after a later fix, and is judged by that fix" {
  tab = open_tab("/")
  compare(tab, 6, 3)
  expect tab.texts(css(".comparison .tone-reopens"))
    == ["#3 reopens and joins #6, which is back after the later 2.9.1 fix."]
  tab.click("Yes, merge them")
  expect tab.texts(css("#report-6 .badge")) == ["Before the fix"]
  tab.click("Split off #7")
  tab.click("Close")
  expect column(tab, "fixed") == "#6 #4" and on_card(tab, 6, ".badge") == "Fixed in 2.9.1"
}

test "a closed bug that's reopened joins one that may be back after a later fix" {
  tab = open_with_merged_guess()
  tab.click(role(:button, "Inbox"))
  tab.click("Close")
  compare(tab, 3, 4)
  expect tab.texts(css(".comparison .tone-reopens"))
    == ["#3 reopens and joins #4, which may be back after the later 2.10.0 fix."]
  tab.click("Yes, merge them")
  tab.click("Close")
  expect column(tab, "inbox").starts_with("#4 ") and on_card(tab, 4, ".badge") == "May be back"
}

const back_after_6 = "Back after 2.9.1 fix"

fn merge_either_way(tab: BrowserTab, id: Int, other_id: Int, is_reversed: Bool) {
  if is_reversed { merge_cards(tab, other_id, id) } else { merge_cards(tab, id, other_id) }
}

test "a card in Fixing takes on a warning, until the card that brought it is split off" {
  set_time_limit(120s)
  tab = open_tab("/")
  merge_either_way(tab, 6, 8, each(false, true))
  expect column(tab, "fixing") == "#8" and on_card(tab, 8, ".badge") == back_after_6
  tab.reload()
  expect column(tab, "fixing") == "#8" and on_card(tab, 8, ".badge") == back_after_6
  click_in_sheet(tab, 8, "Confirmed")
  expect on_card(tab, 8, ".badge") == back_after_6

  click_in_sheet(tab, 8, "Split off #6")
  expect column(tab, "confirmed") == "#8 #6 #13 #11" and on_card(tab, 8, ".badge") == ""
  expect on_card(tab, 6, ".badge") == back_after_6
  expect on_card(tab, 6, ".headcount") == "2 reporters in 2 reports"
}

test "a card stays in Fixing when it reopens a closed one, and a typed fix replaces that one's" {
  set_time_limit(120s)
  is_reversed = each(false, true)
  tab = open_tab("/")
  click_in_sheet(tab, 6, "Fixing")
  merge_either_way(tab, 6, 3, is_reversed)
  expect column(tab, "fixing") == "#6 #8"
  expect on_card(tab, 6, ".badge") == back_after_6
  click_in_sheet(tab, 6, "Split off #3")
  expect column(tab, "verified") == "#1 #3" and on_card(tab, 3, ".badge") == "Fixed in 2.8.0"

  if is_reversed { compare(tab, 8, 4) } else { compare(tab, 4, 8) }
  expect tab.texts(css(".comparison .tone-reopens"))
    == ["#4 reopens and joins #8 in Fixing: 2.10.0 already has the 2.10.0 fix."]
  tab.click("Yes, merge them")
  tab.click("Close")
  expect column(tab, "fixing") == "#8 #6" and on_card(tab, 8, ".badge") == came_back

  in_sheet(tab, 8, () => type_fix(tab, "Fixed", "2.11"))
  click_in_sheet(tab, 8, "Split off #4")
  expect column(tab, "fixed") == "#8 #4"
  expect on_card(tab, 8, ".badge") == "Fixed in 2.11" and on_card(tab, 4, ".badge") == still_fixed
}

test "a card in Fixing takes on a doubt, unless the fix holds and closes it" {
  set_time_limit(180s)
  (is_moved, is_reversed) = (each(true, false), each(false, true))
  tab = open_with_merged_guess()
  if is_moved { tab.click(role(:button, "Confirmed")) }
  tab.click("Close")
  add_report(tab, "Version: 2.9.0\nNotes double up")
  click_in_sheet(tab, 19, "Fixing")
  merge_either_way(tab, 19, 4, is_reversed)
  if is_moved {
    expect column(tab, "fixing") == "#19 #8" and on_card(tab, 19, ".badge") == "May be back"
    click_in_sheet(tab, 19, "Confirm 2.10.1 for #18")
    expect column(tab, "fixing") == "#19 #8" and on_card(tab, 19, ".badge") == came_back
  } else {
    expect column(tab, "fixing") == "#8" and column(tab, "fixed") == "#4"
    expect on_card(tab, 4, ".badge") == may_be_back
  }
}
