// Proves that a merge on the board makes the card that its forecast was worked out from.
import ../rules/board { Board }
import ../rules/card { Card, combined }
import ../rules/people { count_on }
import ../rules/reporters

// A forecast is made from `combined`, and that's the card that the board then has.
pub proof fn a_merge_makes_the_combined_card(
  before: Board,
  dropped: Card,
  target: Card,
  merged: Card,
  expected: Card,
) {
  require before.card(dropped.id) == dropped and before.card(target.id) == target
  require card_after_merge(before, dropped.id, target.id) == merged
  require combined(dropped, target) == expected
  claim merged == Card { ..expected, reports: merged.reports }
  claim every report in merged.reports { expected.reports.has(report) }
  claim every report in expected.reports { merged.reports.has(report) }
  claim merged.stage() == expected.stage()
  claim merged.has_come_back() == expected.has_come_back()
  claim merged.may_be_back() == expected.may_be_back()
  claim count_on(merged) == count_on(expected)

  a_merge_pools_the_reports(before, dropped, target, merged)
  the_order_of_reports_is_ignored(merged, expected)
}

pub proof fn a_merge_pools_the_reports(before: Board, dropped: Card, target: Card, merged: Card) {
  require before.card(dropped.id) == dropped and before.card(target.id) == target
  require card_after_merge(before, dropped.id, target.id) == merged
  claim every report in merged.reports { dropped.reports.has(report) or target.reports.has(report) }
  claim every report in dropped.reports { merged.reports.has(report) }
  claim every report in target.reports { merged.reports.has(report) }
}

proof fn the_order_of_reports_is_ignored(a: Card, b: Card) {
  require a.status == b.status
  require every report in a.reports { b.reports.has(report) }
  require every report in b.reports { a.reports.has(report) }
  claim a.has_come_back() == b.has_come_back()
  claim a.may_be_back() == b.may_be_back()
  claim a.stage() == b.stage()
  claim count_on(a) == count_on(b)

  reporters.repeats_and_order_are_ignored(
    a.reports.filter_map(report => report.reporter),
    b.reports.filter_map(report => report.reporter),
  )
}

pub spec fn card_after_merge(before: Board, dropped: Int, target: Int) -> Card? {
  var after = before
  kept = try after.merge(dropped, target)
  after.card(kept)
}
