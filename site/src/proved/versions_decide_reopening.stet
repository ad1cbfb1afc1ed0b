// Proves that when a fixed bug is merged with an open card, only the stated versions can reopen it.
import ../rules/board { Board }
import ../rules/card { Card, is_new, is_old }
import ../rules/version { Version }
import ./merges_match_forecasts { a_merge_pools_the_reports, card_after_merge }

// When an open card meets a closed one, whichever is dropped on the other, the bug stays closed if
// no new report is known to have the fix, and reopens if one is.
pub proof fn versions_decide_reopening(
  before: Board,
  closed: Card,
  fix: Version,
  open: Card,
  merged: Card,
) {
  require before.card(closed.id) == closed and closed.standing_fix() == fix
  require before.card(open.id) == open and not open.stage().is_closed
  require card_after_merge(before, open.id, closed.id) == merged
    or card_after_merge(before, closed.id, open.id) == merged
  claim merged.stage().is_closed == every report in open.reports { not is_new(report, fix) }
  claim if every report in open.reports { is_old(report, fix) } { merged.stage() == closed.stage() }

  if card_after_merge(before, open.id, closed.id) == merged {
    a_merge_pools_the_reports(before, open, closed, merged)
  } else {
    a_merge_pools_the_reports(before, closed, open, merged)
  }
}
