// Proves that a split gives back the card that joined, at once or however much has happened since.
import ../rules/board { Board, Entry, goes_with, taken_after_split }
import ../rules/card { Report, Stage }
import ../rules/reply { Sent }
import ../rules/reporters { Reporter }
import ../rules/version { Version }

fn after_merge(before: Board, dropped: Int, target: Int) -> Board? {
  var after = before
  _ = try after.merge(dropped, target)
  after
}

fn after_split(before: Board, id: Int) -> Board? {
  var after = before
  after.split_off(id)
  after
}

// Splitting off the card that joined puts every report back exactly as it was.
pub proof fn a_merge_can_be_undone(
  before: Board,
  dropped: Int,
  target: Int,
  merged: Board,
  joining: Int,
  after: Board,
) {
  require after_merge(before, dropped, target) == some(merged)
  require before.has_card(joining) and not merged.has_card(joining)
  require after_split(merged, joining) == some(after)
  claim every id, was in before.entries { after.entries.get(id) == was }

  kept = if joining == dropped { target } else { dropped }
  prove has_joined(before, merged, joining, kept)
  a_split_undoes_the_join(before, merged, joining, kept)
  a_split_takes_back_the_fix(before, merged, joining, kept)
  prove every id, was in before.entries {
    merged.entries.get(id) is some(now)
      and Entry { ..now, joined: was.joined, taken: was.taken } == was
  }

  prove every id, now in merged.entries {
    after.entries.get(id) is some(last)
      and last == Entry { ..now, joined: last.joined, taken: last.taken }
  }

  prove every id, was in before.entries { after.entries.get(id)?.taken == was.taken }
  prove every id, now in merged.entries {
    after.entries.get(id) is some(last) and last.joined == now.joined[..now.merges_below(joining)]
  }

  prove every id, was in before.entries { after.entries.get(id)?.joined == was.joined }
}

spec fn has_joined(before: Board, merged: Board, joining: Int, kept: Int) -> Bool {
  joining != kept
    and before.has_card(joining)
    and before.has_card(kept)
    and every id, was in before.entries {
      merged.entries.get(id) is some(now)
        and (id == kept or now.taken == was.taken)
        and if was.card_id() == joining {
          now.joined == was.joined + [kept]
        } else {
          now.joined == was.joined
        }
    }
}

proof fn a_split_undoes_the_join(before: Board, merged: Board, joining: Int, kept: Int) {
  require has_joined(before, merged, joining, kept)
  claim merged.entries.get(joining) is some(lead) and lead.joined == [kept]
  claim every id, was in before.entries {
    merged.entries.get(id) is some(now) and now.joined[..now.merges_below(joining)] == was.joined
  }

  claim every id, was in before.entries {
    merged.entries.get(id) is some(now) and goes_with(now, joining) == (was.card_id() == joining)
  }

  // A card that's on the board can only be the last one that a report joined.
  prove every _, entry in before.entries {
    every at in 0..entry.joined.size - 1 { entry.joined[at] != joining }
  }
}

proof fn a_split_takes_back_the_fix(before: Board, merged: Board, joining: Int, kept: Int) {
  spec lender = before.entries[joining].fix_lender()
  spec was = before.entries[kept]
  spec now = merged.entries[kept]

  require has_joined(before, merged, joining, kept)
  require now.taken.filter(it => it.lender != lender) == was.taken.filter(it => it.lender != lender)

  claim every id, entry in before.entries {
    merged.entries.get(id) is some(host)
      and taken_after_split(merged.entries, host, joining) == entry.taken
  } by {
    if id != kept {
      board.a_split_elsewhere_takes_no_fix(merged, merged.entries[id], joining)
    }
  }

  a_split_undoes_the_join(before, merged, joining, kept)
  board.the_lender_is_on_the_card(before, joining)
  prove every taken in was.taken { before.card_of(taken.lender) == kept }

  prove every taken in was.taken { taken.lender != lender }
  prove now.taken.filter(it => it.lender != lender) == was.taken
  prove every taken in now.taken {
    merged.entries.get(taken.lender) is some(entry)
      and goes_with(entry, joining) == (taken.lender == lender)
  }
}

// There's a case for each method that changes a Board.
pub type Step =
  | add(report: Report, title: Text)
  | merge(dropped: Int, target: Int)
  | split_off(id: Int)
  | separate(id: Int)
  | delete(id: Int)
  | move(id: Int, stage: Stage, fix: Version?)
  | rename(id: Int, title: Text)
  | correct_reporter(id: Int, reporter: Reporter?)
  | state_version(id: Int, stated: Version?)
  | tell_apart(id: Int, other_id: Int)
  | note_sent(id: Int, note: Sent)

// A step that's refused does nothing.
pub fn take_step(edit bugs: Board, step: Step) {
  match step {
    :add(report, title) => bugs.add(report, title)
    :merge(dropped, target) => bugs.merge(dropped, target)
    :split_off(id) => bugs.split_off(id)
    :separate(id) => bugs.separate(id)
    :delete(id) => bugs.delete(id)
    :move(id, stage, fix) => bugs.move(id, stage, fix: fix) catch _ {}
    :rename(id, title) => bugs.rename(id, title)
    :correct_reporter(id, reporter) => bugs.correct_reporter(id, reporter)
    :state_version(id, stated) => bugs.state_version(id, stated)
    :tell_apart(id, other_id) => bugs.tell_apart(id, other_id)
    :note_sent(id, note) => bugs.note_sent(id, note)
  }
}

// Merges two cards, takes the steps, and splits off the card that joined. It leaves out the
// steps that are meant to change that card.
pub fn split_off_later(
  before: Board,
  dropped: Int,
  target: Int,
  joining: Int,
  steps: [Step],
) -> Board? {
  claim if before.card(dropped) is some(held) and before.card(target) is some(under) {
    (result is not none)
      == (dropped != target and joining == if held.outlasts(under) { target } else { dropped })
  }

  claim if result is some(after) {
    after.has_card(joining) and is_intact(after, joining, before) and every id: Int {
      (after.card_of(id) == joining) == (before.card_of(id) == joining)
    }
  }

  var bugs = before
  _ = try bugs.merge(dropped, target)
  if not before.has_card(joining) or bugs.has_card(joining) { return none }

  // A card that's on the board can only be the last one that a report joined.
  prove every _, entry in before.entries {
    every at in 0..entry.joined.size - 1 { entry.joined[at] != joining }
  }

  for step in steps {
    invariant is_intact(bugs, joining, before) and not bugs.has_card(joining)

    take_other_step(edit bugs, step, joining)
  }

  spec merged = bugs
  bugs.split_off(joining)
  prove bugs.entries.get(joining)?.taken == merged.entries.get(joining)?.taken
  prove every id: Int {
    text_with(bugs, joining, id) == text_with(merged, joining, id)
  }

  bugs
}

// The card has its own title, status and fixes, and just the reports that it had, with their texts.
spec fn is_intact(now: Board, id: Int, before: Board) -> Bool {
  now.entries.get(id) is some(lead)
    and before.entries.get(id) is some(was)
    and lead.title == was.title
    and lead.status == was.status
    and lead.taken == was.taken
    and every other: Int {
      text_with(now, id, other)
        == if before.card_of(other) == id { before.entries.get(other)?.report.text } else { none }
    }
}

// A report's text, if it would go with the card `id`.
spec fn text_with(bugs: Board, id: Int, report_id: Int) -> Text? {
  entry = try bugs.entries.get(report_id)
  if goes_with(entry, id) { entry.report.text } else { none }
}

fn is_aimed_at(bugs: Board, step: Step, joining: Int) -> Bool {
  match step {
    :split_off(id) =>
      id == joining or (bugs.entries.get(id) is some(entry) and entry.joined.has(joining))
    :separate(id) | :delete(id) => bugs.card_of(joining) == id
    :rename(id, _) => id == joining
    else => false
  }
}

fn take_other_step(edit bugs: Board, step: Step, joining: Int) {
  proved require bugs.entries.has(joining) and not bugs.has_card(joining)
  claim bugs.entries.get(joining) is some(now)
    and (old bugs).entries.get(joining) is some(was)
    and now.title == was.title
    and now.status == was.status
    and now.taken == was.taken
    and not now.joined.is_empty()
  claim every other: Int {
    text_with(bugs, joining, other) == text_with(old bugs, joining, other)
  } by {
    cases step
  }

  prove every _, entry in bugs.entries {
    if goes_with(entry, joining) { bugs.card_of(joining) == entry.card_id() }
  }

  proof if step is :split_off(id) and not is_aimed_at(bugs, step, joining) {
    board.a_split_elsewhere_takes_no_fix(bugs, bugs.entries[joining], id)
  }

  if not is_aimed_at(bugs, step, joining) { take_step(edit bugs, step) }
}
