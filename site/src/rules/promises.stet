// The rules that span several calls, proved for every board.
import ./board { Board, Entry, goes_with, taken_after_split }
import ./card { Card, combined, is_new, is_old }
import ./people { count_on }
import ./reporters
import ./version { Version }

fn after_merge(before: Board, dropped: Int, target: Int) -> Board? {
  var after = before
  _ = try after.merge(dropped, target)
  after
}

fn after_split(before: Board, id: Int) -> Board? {
  var after = before
  after.split_off(id)
  after
}

// Splitting off the card that joined puts every report back exactly as it was.
pub proof fn a_merge_can_be_undone(
  before: Board,
  dropped: Int,
  target: Int,
  merged: Board,
  joining: Int,
  after: Board,
) {
  require after_merge(before, dropped, target) == some(merged)
  require before.has_card(joining) and not merged.has_card(joining)
  require after_split(merged, joining) == some(after)
  claim every id, was in before.entries { after.entries.get(id) == was }

  kept = if joining == dropped { target } else { dropped }
  prove has_joined(before, merged, joining, kept)
  a_split_undoes_the_join(before, merged, joining, kept)
  a_split_takes_back_the_fix(before, merged, joining, kept)
  prove every id, was in before.entries {
    merged.entries.get(id) is some(now)
      and Entry { ..now, joined: was.joined, taken: was.taken } == was
  }

  prove every id, now in merged.entries {
    after.entries.get(id) is some(last)
      and last == Entry { ..now, joined: last.joined, taken: last.taken }
  }

  prove every id, was in before.entries { after.entries.get(id)?.taken == was.taken }
  prove every id, now in merged.entries {
    after.entries.get(id) is some(last) and last.joined == now.joined[..now.merges_below(joining)]
  }

  prove every id, was in before.entries { after.entries.get(id)?.joined == was.joined }
}

spec fn has_joined(before: Board, merged: Board, joining: Int, kept: Int) -> Bool {
  joining != kept
    and before.has_card(joining)
    and before.has_card(kept)
    and every id, was in before.entries {
      merged.entries.get(id) is some(now)
        and (id == kept or now.taken == was.taken)
        and if was.card_id() == joining {
          now.joined == was.joined + [kept]
        } else {
          now.joined == was.joined
        }
    }
}

proof fn a_split_undoes_the_join(before: Board, merged: Board, joining: Int, kept: Int) {
  require has_joined(before, merged, joining, kept)
  claim merged.entries.get(joining) is some(lead) and lead.joined == [kept]
  claim every id, was in before.entries {
    merged.entries.get(id) is some(now) and now.joined[..now.merges_below(joining)] == was.joined
  }

  claim every id, was in before.entries {
    merged.entries.get(id) is some(now) and goes_with(now, joining) == (was.card_id() == joining)
  }

  // A card that's on the board can only be the last one that a report joined.
  prove every _, entry in before.entries {
    every at in 0..entry.joined.size - 1 { entry.joined[at] != joining }
  }
}

proof fn a_split_takes_back_the_fix(before: Board, merged: Board, joining: Int, kept: Int) {
  spec lender = before.entries[joining].fix_lender()
  spec was = before.entries[kept]
  spec now = merged.entries[kept]

  require has_joined(before, merged, joining, kept)
  require now.taken.filter(it => it.lender != lender) == was.taken.filter(it => it.lender != lender)

  claim every id, entry in before.entries {
    merged.entries.get(id) is some(host)
      and taken_after_split(merged.entries, host, joining) == entry.taken
  } by {
    if id != kept {
      board.a_split_elsewhere_takes_no_fix(merged, merged.entries[id], joining)
    }
  }

  a_split_undoes_the_join(before, merged, joining, kept)
  board.the_lender_is_on_the_card(before, joining)
  prove every taken in was.taken { before.card_of(taken.lender) == kept }

  prove every taken in was.taken { taken.lender != lender }
  prove now.taken.filter(it => it.lender != lender) == was.taken
  prove every taken in now.taken {
    merged.entries.get(taken.lender) is some(entry)
      and goes_with(entry, joining) == (taken.lender == lender)
  }
}

// A forecast is made from `combined`, and that's the card that the board then has.
pub proof fn a_merge_makes_the_combined_card(
  before: Board,
  dropped: Card,
  target: Card,
  merged: Card,
  expected: Card,
) {
  require before.card(dropped.id) == dropped and before.card(target.id) == target
  require card_after_merge(before, dropped.id, target.id) == merged
  require combined(dropped, target) == expected
  claim merged == Card { ..expected, reports: merged.reports }
  claim every report in merged.reports { expected.reports.has(report) }
  claim every report in expected.reports { merged.reports.has(report) }
  claim merged.stage() == expected.stage()
  claim merged.has_come_back() == expected.has_come_back()
  claim merged.may_be_back() == expected.may_be_back()
  claim count_on(merged) == count_on(expected)

  a_merge_pools_the_reports(before, dropped, target, merged)
  the_order_of_reports_is_ignored(merged, expected)
}

proof fn a_merge_pools_the_reports(before: Board, dropped: Card, target: Card, merged: Card) {
  require before.card(dropped.id) == dropped and before.card(target.id) == target
  require card_after_merge(before, dropped.id, target.id) == merged
  claim every report in merged.reports { dropped.reports.has(report) or target.reports.has(report) }
  claim every report in dropped.reports { merged.reports.has(report) }
  claim every report in target.reports { merged.reports.has(report) }
}

proof fn the_order_of_reports_is_ignored(a: Card, b: Card) {
  require a.status == b.status
  require every report in a.reports { b.reports.has(report) }
  require every report in b.reports { a.reports.has(report) }
  claim a.has_come_back() == b.has_come_back()
  claim a.may_be_back() == b.may_be_back()
  claim a.stage() == b.stage()
  claim count_on(a) == count_on(b)

  reporters.repeats_and_order_are_ignored(
    a.reports.filter_map(report => report.reporter),
    b.reports.filter_map(report => report.reporter),
  )
}

// When an open card meets a closed one, whichever is dropped on the other, the bug stays closed if
// no new report is known to have the fix, and reopens if one is.
pub proof fn versions_decide_reopening(
  before: Board,
  closed: Card,
  fix: Version,
  open: Card,
  merged: Card,
) {
  require before.card(closed.id) == closed and closed.standing_fix() == fix
  require before.card(open.id) == open and not open.stage().is_closed
  require card_after_merge(before, open.id, closed.id) == merged
    or card_after_merge(before, closed.id, open.id) == merged
  claim merged.stage().is_closed == every report in open.reports { not is_new(report, fix) }
  claim if every report in open.reports { is_old(report, fix) } { merged.stage() == closed.stage() }

  if card_after_merge(before, open.id, closed.id) == merged {
    a_merge_pools_the_reports(before, open, closed, merged)
  } else {
    a_merge_pools_the_reports(before, closed, open, merged)
  }
}

spec fn card_after_merge(before: Board, dropped: Int, target: Int) -> Card? {
  var after = before
  kept = try after.merge(dropped, target)
  after.card(kept)
}
