// The rules that span several calls, proved for every board.
import ./board { Board }
import ./card { Card, combined, is_new, is_old }
import ./reporters
import ./version { Version }

fn after_merge(before: Board, dropped: Int, target: Int) -> Board? {
  var after = before
  _ = try after.merge(dropped, target)
  after
}

fn after_split(before: Board, id: Int) -> Board? {
  var after = before
  after.split_off(id)
  after
}

// Splitting off the card that was absorbed puts every report back exactly as it was.
pub proof fn a_merge_can_be_undone(
  before: Board,
  dropped: Int,
  target: Int,
  merged: Board,
  absorbed: Int,
  after: Board,
) {
  require after_merge(before, dropped, target) == some(merged)
  require before.has_card(absorbed) and not merged.has_card(absorbed)
  require after_split(merged, absorbed) == some(after)
  claim every id, was in before.entries { after.entries.get(id) == was }

  // A card that's on the board can only be the last one that a report joined.
  prove every _, entry in before.entries {
    every at in 0..entry.joined.size - 1 { entry.joined[at] != absorbed }
  }

  prove every id, was in before.entries {
    merged.entries.get(id) is some(now) and now.merges_below(absorbed) == was.joined.size
  }
}

// A forecast is made from `combined`, and that's the card that the board then has.
pub proof fn a_merge_makes_the_combined_card(
  before: Board,
  dropped: Card,
  target: Card,
  merged: Card,
  expected: Card,
) {
  require before.card(dropped.id) == dropped and before.card(target.id) == target
  require card_after_merge(before, dropped.id, target.id) == merged
  require combined(dropped, target) == expected
  claim merged == Card { ..expected, reports: merged.reports }
  claim every report in merged.reports { expected.reports.has(report) }
  claim every report in expected.reports { merged.reports.has(report) }
  claim merged.stage() == expected.stage()
  claim merged.has_come_back() == expected.has_come_back()
  claim merged.may_be_back() == expected.may_be_back()
  claim merged.reporters().size == expected.reporters().size

  survivor = if dropped.outlasts(target) { dropped } else { target }
  prove merged.status == survivor.status and merged.title == survivor.title
  prove every report in merged.reports { dropped.reports.has(report) or target.reports.has(report) }
  prove every report in dropped.reports { merged.reports.has(report) }
  prove every report in target.reports { merged.reports.has(report) }

  the_order_of_reports_is_ignored(merged, expected)
}

proof fn the_order_of_reports_is_ignored(a: Card, b: Card) {
  require a.status == b.status
  require every report in a.reports { b.reports.has(report) }
  require every report in b.reports { a.reports.has(report) }
  claim a.has_come_back() == b.has_come_back()
  claim a.may_be_back() == b.may_be_back()
  claim a.stage() == b.stage()
  claim a.reporters().size == b.reporters().size

  reporters.repeats_and_order_are_ignored(
    a.reports.filter_map(report => report.reporter),
    b.reports.filter_map(report => report.reporter),
  )
}

// When an open card meets a closed one, whichever is dropped on the other, the bug stays closed if
// no new report is known to have the fix, and reopens if one is.
pub proof fn versions_decide_reopening(
  before: Board,
  closed: Card,
  fix: Version,
  open: Card,
  merged: Card,
) {
  require before.card(closed.id) == closed and closed.standing_fix() == fix
  require before.card(open.id) == open and not open.stage().is_closed
  require card_after_merge(before, open.id, closed.id) == merged
    or card_after_merge(before, closed.id, open.id) == merged
  claim if every report in open.reports { is_old(report, fix) } { merged.stage() == closed.stage() }
  claim if any report in open.reports { is_new(report, fix) } { merged.stage() == :confirmed }

  is_back = open.has_come_back()
    and open.stage() == :confirmed
    and open.status.fix is some(later)
    and fix.is_before(later)
  prove closed.outlasts(open) == not is_back and open.outlasts(closed) == is_back
  prove merged.status == if is_back { open.status } else { closed.status }
  prove every report in open.reports {
    if open.status.fix is some(later) and fix.is_before(later) and is_new(report, later) {
      not is_old(report, fix)
    }
  }

  prove every report in merged.reports { open.reports.has(report) or closed.reports.has(report) }
  prove every report in open.reports { merged.reports.has(report) }
}

spec fn card_after_merge(before: Board, dropped: Int, target: Int) -> Card? {
  var after = before
  kept = try after.merge(dropped, target)
  after.card(kept)
}
