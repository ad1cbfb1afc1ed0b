import json
import test_tabs { BrowserTab, css, open_tab, role, wait }
import ./helpers {
  add_report, click_in_sheet, column, compare, download_board, group_button, in_reply_list,
  in_sheet, merge_cards, on_card, open_card, open_file, total_owed, type_correction, type_fix,
}
import ./model { Model, text_of }
import ./rules/card { Stage }
import ./rules/reply { Kind }
import ./sessions { Act, Session, draw, expect_same }

with test_tabs

test "changes are undone and redone one at a time" {
  tab = open_tab("/")
  add_report(tab, "One")
  add_report(tab, "Two")
  tab.click("Undo that")
  expect column(tab, "inbox") == "#18 #17 #16 #15 #14 #12"
  tab.click("Undo")
  expect column(tab, "inbox") == "#17 #16 #15 #14 #12" and tab.is_disabled("Undo")
  tab.click("Redo")
  tab.reload()
  expect column(tab, "inbox") == "#18 #17 #16 #15 #14 #12"
}

test "giving a card the fix that it has doesn't offer to undo something else" {
  tab = open_tab("/")
  add_report(tab, "One")
  expect tab.is_visible("Undo that")
  in_sheet(tab, 4, () => {
    tab.click("Change the fix")
    tab.click("Mark as fixed")
  })

  expect tab.is_visible("#4 is in Fixed.") and not tab.is_visible("Undo that")
}

test "two tabs add to one board, and neither can undo the other's work" {
  (first, second) = (open_tab("/"), open_tab("/"))
  first.type("New reports", "One")
  add_report(second, "Two")
  first.click("Add 1 report")
  expect column(second, "inbox") == "#19 #18 #17 #16 #15 #14 #12"
  expect second.is_disabled("Undo") and not second.is_visible("Undo that")
}

test "if the browser's storage is full, the page says so and still shows the report" {
  tab = open_tab("/")
  tab.set_storage_full(true)
  add_report(tab, "One")
  expect tab.has_text(role(:alert), "couldn't be saved")
  expect column(tab, "inbox") == "#18 #17 #16 #15 #14 #12"
}

test "a tab that couldn't save doesn't erase another's reports with Undo" {
  (first, second) = (open_tab("/"), open_tab("/"))
  first.set_storage_full(true)
  add_report(first, "Too large")
  first.set_storage_full(false)
  add_report(second, "Two")
  first.click("Undo")
  second.reload()
  expect on_card(second, 18, "h3") == "Two"
}

fn perform(tab: BrowserTab, act: Act, now: Model) {
  match act {
    :add(signer, build, is_guess) => add_report(tab, text_of(now.next_id, signer, build, is_guess))
    :add_in_another_tab => {
      other = open_tab("/")
      add_report(other, text_of(now.next_id, :nobody, none, false))
      other.close()
    }
    :merge(dropped, target) => merge_cards(tab, dropped, target)
    :move(id, stage) => click_in_sheet(tab, id, stage.label)
    :close(id, stage, fix) => in_sheet(tab, id, () => {
      button = if now.is_closed(id) { "Change the fix" } else { stage.label }
      type_fix(tab, button, fix.written, stage: stage)
      if now.refuses(id, fix) { tab.click("Cancel") }
    })
    :split_off(id) => click_in_sheet(tab, now.card_of(id), "Split off #{id}")
    :separate(id) => click_in_sheet(tab, id, "Separate all")
    :delete(id) => {
      open_card(tab, id)
      tab.click("Delete this card")
    }
    :rename(id, title) => in_sheet(tab, id, () => {
      tab.click("Rename")
      tab.type("Title", title)
      tab.click("Save the title")
    })
    :correct_reporter(id, signer) =>
      in_sheet(tab, now.card_of(id), () => type_correction(tab, id, "Reporter", signer.signature))
    :correct_version(id, build) => in_sheet(
      tab,
      now.card_of(id),
      () => type_correction(tab, id, "Version", build?.written else ""),
    )
    :confirm(id, build) => click_in_sheet(tab, now.card_of(id), "Confirm {build.written} for #{id}")
    :tell_apart(id, other_id) => {
      compare(tab, id, other_id)
      tab.click("No, they differ")
      tab.click("Close")
    }
    :mark(id, kind) =>
      in_sheet(tab, id, () => tab.click(group_button("{kind.label} on #{id}", "Mark as sent")))
    :mark_all => in_reply_list(tab, () => tab.click("Mark all as sent"))
    :undo => tab.click("Undo")
    :redo => tab.click("Redo")
    :reload => tab.reload()
    :download => _ = download_board(tab)
    :open_download => open_file(tab, tab.downloads().last()?.body else panic("no download"))
  }
}

fn badges(expected: Model, id: Int) -> Text {
  fix = expected.shown_fix(id) else return ""
  var shown = List<Text>()
  if expected.is_back(id) { shown.push("Back after {fix.written} fix") }
  if expected.is_closed(id) { shown.push("Fixed in {fix.written}") }
  if expected.may_be_back(id) { shown.push("May be back") }
  shown.join(" | ")
}

fn headcount(expected: Model, id: Int) -> Text {
  (people, reports) = (expected.people(id), expected.reports_on(id).size)
  who = if people == 0 { "Unsigned" } else { people.with_noun("reporter", "reporters") }
  if reports == 1 { who } else { "{who} in {reports} reports" }
}

fn expect_shown(tab: BrowserTab, session: Session) {
  expected = session.now
  expect_same(saved_board(tab), expected)
  expect tab.is_disabled("Undo") == session.past.is_empty()
  expect tab.is_disabled("Redo") == session.future.is_empty()
  for stage in Stage.all {
    ids = expected.cards().filter(id => expected.column(id) == stage).sorted_by(id => {
      newest = expected.reports_on(id).last()?.id else id
      (if stage == :inbox { 0 } else { expected.people(id) }, newest)
    })

    expect column(tab, stage.name) == ids.reversed().map(id => "#{id}").join(" ")
  }

  (back, doubted) = (
    expected.cards().count(id => expected.is_back(id)),
    expected.cards().count(id => expected.may_be_back(id)),
  )
  expect tab.texts(css(".totals .danger")).join("")
    == if back > 0 { "{back} came back" } else { "" }
  expect tab.texts(css(".totals .warning")).join("")
    == if doubted > 0 { "{doubted} may be back" } else { "" }
  total = expected.cards().sum(id => expected.replies_owed(id))
  expect total_owed(tab) == "{total.with_noun("reply", "replies")} owed"

  for id in expected.cards() {
    replies = expected.replies_owed(id)
    expect on_card(tab, id, ".owed")
      == if replies > 0 { "{replies.with_noun("reply", "replies")} owed" } else { "" }
    expect on_card(tab, id, ".facts .badge") == badges(expected, id)
    expect on_card(tab, id, ".headcount") == headcount(expected, id)
  }
}

test "what's shown and what's saved agree with a plain model all through a long session" {
  set_time_limit(300s)
  tab = open_tab("/")
  tab.resize(1440, 3600)
  tab.store(:unsent, "board", json.encode(Board()))

  // A browser is too slow for many sessions, so this is one that has every kind of act and of
  // reply, and in which a card takes on a fix.
  acts = draw(56, 120)
  expect Set.of(acts.map(act => "{"{act}".cut('(').0}")).size == 20
  expect Kind.all.all(kind => acts.any(act => act is :mark(_, marked) and marked == kind))

  var session = Session {}, took_on_a_fix = false
  for act in acts {
    perform(tab, act, session.now)
    session.play(act)
    expect_shown(tab, session)
    if session.now.reports.any((_, report) => not report.lenders.is_empty()) {
      took_on_a_fix = true
    }
  }

  expect took_on_a_fix
}

// A board with two cards in the inbox, and one that's fixed and has a guess merged into it.
fn open_small_board() -> (BrowserTab, Session) {
  tab = open_tab("/")
  tab.store(:unsent, "board", json.encode(Board()))
  var session = Session {}
  for act in [
    Act.add(:ana, :v2_8, false),
    :add(:bo, :v2_9, true),
    :add(:nobody, none, false),
    :add(:nobody, none, false),
    :close(1, :fixed, :v2_10),
    :merge(2, 1),
  ] {
    perform(tab, act, session.now)
    session.play(act)
  }

  (tab, session)
}

fn saved_board(tab: BrowserTab) -> Board {
  json.decode<Board>(tab.stored(:unsent, "board") else "")
}

// Each kind of act that has a notice. Those that can be done twice are.
const announced_acts: List<Act> = [
  :add(:bo, none, false), :close(1, :fixed, :v2_11), :close(1, :fixed, :v2_11), :tell_apart(3, 4),
  :tell_apart(4, 3), :confirm(2, :v2_9), :mark_all, :move(3, :fixing), :split_off(2), :merge(4, 3),
  :separate(3), :delete(4),
]

test "a notice's Undo takes back just what the notice says" {
  set_time_limit(300s)
  (tab, start) = open_small_board()
  var session = copy start
  for act in announced_acts {
    before = copy session.now
    perform(tab, act, before)
    session.play(act)
    expect tab.is_visible("Undo that") == (session.now != before)
    if session.now == before { continue }

    tab.click("Undo that")
    expect_same(saved_board(tab), before)
    tab.click("Redo")
  }
}

test "nothing that's done in a tab that has fallen behind erases what another tab saved" {
  set_time_limit(300s)
  cause = each("a failed save", "a missed event")
  (tab, start) = open_small_board()
  quiet_acts: List<Act> = [
    :rename(1, "Mine"), :correct_reporter(1, :bo), :correct_version(1, :v2_9), :undo, :undo, :redo,
  ]

  if cause == "a failed save" {
    tab.set_storage_full(true)
    perform(tab, :rename(3, "Unsaved"), start.now)
    tab.set_storage_full(false)
  }

  // Before each act, the other tab adds to a list that this one has no reason to touch.
  var session = copy start, theirs = List<Int>()
  for at, act in announced_acts + quiet_acts {
    var newer = saved_board(tab)
    newer.tell_apart(1, 100 + at)
    theirs.push(100 + at)
    tab.store(:unsent, "board", json.encode(newer), is_heard: cause != "a missed event")
    if (act is :undo and tab.is_disabled("Undo")) or (act is :redo and tab.is_disabled("Redo")) {
      continue
    }

    perform(tab, act, session.now)
    session.play(act)
    expect saved_board(tab).entries.get(1)?.unlike == theirs
  }
}
