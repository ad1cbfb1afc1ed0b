// A merge can be undone however much has happened since. The page doesn't use this file.
import ./board { Board, goes_with }
import ./card { Report, Stage }
import ./reply { Sent }
import ./reporters { Reporter }
import ./version { Version }

// There's a case for each method that changes a Board.
pub type Step =
  | add(report: Report, title: Text)
  | merge(dropped: Int, target: Int)
  | split_off(id: Int)
  | separate(id: Int)
  | delete(id: Int)
  | move(id: Int, stage: Stage, fix: Version?)
  | rename(id: Int, title: Text)
  | correct_reporter(id: Int, reporter: Reporter?)
  | state_version(id: Int, stated: Version?)
  | tell_apart(id: Int, other_id: Int)
  | note_sent(id: Int, note: Sent)

// A step that's refused does nothing.
pub fn take_step(edit bugs: Board, step: Step) {
  match step {
    :add(report, title) => bugs.add(report, title)
    :merge(dropped, target) => bugs.merge(dropped, target)
    :split_off(id) => bugs.split_off(id)
    :separate(id) => bugs.separate(id)
    :delete(id) => bugs.delete(id)
    :move(id, stage, fix) => bugs.move(id, stage, fix: fix) catch _ {}
    :rename(id, title) => bugs.rename(id, title)
    :correct_reporter(id, reporter) => bugs.correct_reporter(id, reporter)
    :state_version(id, stated) => bugs.state_version(id, stated)
    :tell_apart(id, other_id) => bugs.tell_apart(id, other_id)
    :note_sent(id, note) => bugs.note_sent(id, note)
  }
}

// Merges two cards, takes the steps, and splits off the card that joined. It leaves out the
// steps that are meant to change that card.
pub fn split_off_later(
  before: Board,
  dropped: Int,
  target: Int,
  joining: Int,
  steps: [Step],
) -> Board? {
  claim if before.card(dropped) is some(held) and before.card(target) is some(under) {
    (result is not none)
      == (dropped != target and joining == if held.outlasts(under) { target } else { dropped })
  }

  claim if result is some(after) {
    after.has_card(joining) and is_intact(after, joining, before) and every id: Int {
      (after.card_of(id) == joining) == (before.card_of(id) == joining)
    }
  }

  var bugs = before
  _ = try bugs.merge(dropped, target)
  if not before.has_card(joining) or bugs.has_card(joining) { return none }

  // A card that's on the board can only be the last one that a report joined.
  prove every _, entry in before.entries {
    every at in 0..entry.joined.size - 1 { entry.joined[at] != joining }
  }

  for step in steps {
    invariant is_intact(bugs, joining, before) and not bugs.has_card(joining)

    take_other_step(edit bugs, step, joining)
  }

  spec merged = bugs
  bugs.split_off(joining)
  prove bugs.entries.get(joining)?.taken == merged.entries.get(joining)?.taken
  prove every id: Int {
    text_with(bugs, joining, id) == text_with(merged, joining, id)
  }

  bugs
}

// The card has its own title, status and fixes, and just the reports that it had, with their texts.
spec fn is_intact(now: Board, id: Int, before: Board) -> Bool {
  now.entries.get(id) is some(lead)
    and before.entries.get(id) is some(was)
    and lead.title == was.title
    and lead.status == was.status
    and lead.taken == was.taken
    and every other: Int {
      text_with(now, id, other)
        == if before.card_of(other) == id { before.entries.get(other)?.report.text } else { none }
    }
}

// A report's text, if it would go with the card `id`.
spec fn text_with(bugs: Board, id: Int, report_id: Int) -> Text? {
  entry = try bugs.entries.get(report_id)
  if goes_with(entry, id) { entry.report.text } else { none }
}

fn is_aimed_at(bugs: Board, step: Step, joining: Int) -> Bool {
  match step {
    :split_off(id) =>
      id == joining or (bugs.entries.get(id) is some(entry) and entry.joined.has(joining))
    :separate(id) | :delete(id) => bugs.card_of(joining) == id
    :rename(id, _) => id == joining
    else => false
  }
}

fn take_other_step(edit bugs: Board, step: Step, joining: Int) {
  proved require bugs.entries.has(joining) and not bugs.has_card(joining)
  claim bugs.entries.get(joining) is some(now)
    and (old bugs).entries.get(joining) is some(was)
    and now.title == was.title
    and now.status == was.status
    and now.taken == was.taken
    and not now.joined.is_empty()
  claim every other: Int {
    text_with(bugs, joining, other) == text_with(old bugs, joining, other)
  } by {
    cases step
  }

  prove every _, entry in bugs.entries {
    if goes_with(entry, joining) { bugs.card_of(joining) == entry.card_id() }
  }

  proof if step is :split_off(id) and not is_aimed_at(bugs, step, joining) {
    board.a_split_elsewhere_takes_no_fix(bugs, bugs.entries[joining], id)
  }

  if not is_aimed_at(bugs, step, joining) { take_step(edit bugs, step) }
}
