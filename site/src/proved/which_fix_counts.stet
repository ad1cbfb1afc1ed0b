// Proves what a merge does with two cards' fixes, whichever is dropped on the other. These are
// about `combined`, and merges_match_forecasts.stet proves that the board makes that card.
import ../rules/card { Card, combined, is_new, is_old }
import ../rules/version { Version, has_fix, order_is_consistent }

// Whether a card says "Fixed in", "Back after" or "May be back". It doesn't use `shown_fix`.
spec fn shows_a_fix(bug: Card) -> Bool {
  bug.stage().is_closed or bug.has_come_back() or bug.may_be_back()
}

spec fn keeps_place_of(merged: Card, bug: Card) -> Bool {
  merged.id == bug.id and merged.title == bug.title and merged.status.stage == bug.status.stage
}

// Whether the card is closed, and none of the other's reports states a version that has its fix.
spec fn holds(bug: Card, other: Card) -> Bool {
  bug.stage().is_closed
    and bug.status.fix is some(fix)
    and every report in other.reports { not is_new(report, fix) }
}

// The merged card has `judge`'s fix. It has its place too, unless the other alone was in Fixing and
// that fix doesn't hold.
spec fn is_judged_by(merged: Card, judge: Card, other: Card) -> Bool {
  is_worked_on = other.stage() == :fixing and judge.stage() != :fixing and not holds(judge, other)
  merged.status.fix == judge.status.fix
    and if is_worked_on {
      keeps_place_of(merged, other) and merged.stage() == :fixing
    } else {
      is_reopened = judge.stage().is_closed and not holds(judge, other)
      keeps_place_of(merged, judge)
        and merged.stage() == if is_reopened { :confirmed } else { judge.stage() }
    }
}

// Whether the card shows a fix that's no earlier than this one, and isn't the same build.
spec fn has_another_fix(merged: Card, fix: Version) -> Bool {
  shows_a_fix(merged)
    and merged.status.fix is some(kept)
    and not kept.is_earlier_fix(fix)
    and not kept.is_same_build(fix)
}

pub proof fn a_fix_that_holds_keeps_a_bug_closed(closed: Card, open: Card, merged: Card) {
  require combined(closed, open) == merged or combined(open, closed) == merged
  require closed.stage().is_closed and not open.stage().is_closed
  claim merged.stage().is_closed == holds(closed, open)
  claim if holds(closed, open) { is_judged_by(merged, closed, open) }
}

pub proof fn the_later_fix_counts(
  early: Card,
  early_fix: Version,
  late: Card,
  late_fix: Version,
  merged: Card,
) {
  require combined(early, late) == merged or combined(late, early) == merged
  require early_fix.is_earlier_fix(late_fix)
  require shows_a_fix(early) and early.status.fix == early_fix
  require shows_a_fix(late) and late.status.fix == late_fix
  claim if holds(early, late) and not late.stage().is_closed {
    is_judged_by(merged, early, late)
  } else {
    is_judged_by(merged, late, early)
  }

  claim if early.stage().is_closed and late.stage().is_closed { merged.stage() == late.stage() }

  fixes_carry_forward(early, early_fix, late_fix)
}

pub proof fn the_only_fix_counts(with_fix: Card, without: Card, merged: Card) {
  require combined(with_fix, without) == merged or combined(without, with_fix) == merged
  require shows_a_fix(with_fix) and not shows_a_fix(without)
  claim is_judged_by(merged, with_fix, without)
}

pub proof fn otherwise_the_card_further_along_counts(ahead: Card, behind: Card, merged: Card) {
  require combined(ahead, behind) == merged or combined(behind, ahead) == merged
  require Int(ahead.stage()) > Int(behind.stage())
  require if shows_a_fix(behind) {
    shows_a_fix(ahead)
      and ahead.status.fix is some(own)
      and behind.status.fix is some(other)
      and not own.is_earlier_fix(other)
  }

  claim is_judged_by(merged, ahead, behind)
}

// The rest are about harm, and hold for any two cards.
pub proof fn an_old_report_reopens_nothing(closed: Card, fix: Version, other: Card, merged: Card) {
  require combined(closed, other) == merged or combined(other, closed) == merged
  require closed.standing_fix() == fix
  claim merged.status.fix is some(kept) and not kept.is_earlier_fix(fix)
  claim merged.stage().is_closed or merged.has_come_back() or merged.may_be_back()
  claim if every report in merged.reports { is_old(report, fix) } { merged.stage().is_closed }

  if merged.status.fix is some(kept) { fixes_carry_forward(merged, fix, kept) }
}

pub proof fn two_open_cards_stay_open(a: Card, b: Card, merged: Card) {
  require combined(a, b) == merged or combined(b, a) == merged
  require not a.stage().is_closed and not b.stage().is_closed
  claim not merged.stage().is_closed
}

// Only a fix that holds takes a card away from whoever is fixing it.
pub proof fn work_stays_in_fixing(worked_on: Card, other: Card, merged: Card) {
  require combined(worked_on, other) == merged or combined(other, worked_on) == merged
  require worked_on.stage() == :fixing
  claim merged.stage() == :fixing or merged.stage().is_closed
  claim if merged.stage() == :fixing and other.stage() != :fixing {
    merged.id == worked_on.id and merged.title == worked_on.title
  }
}

pub proof fn a_warning_is_kept(marked: Card, fix: Version, other: Card, merged: Card) {
  require combined(marked, other) == merged or combined(other, marked) == merged
  require marked.status.fix == fix
  require not has_another_fix(merged, fix)
  claim if marked.has_come_back() { merged.has_come_back() }
  claim if marked.may_be_back() { merged.may_be_back() or merged.has_come_back() }

  if merged.status.fix is some(kept) { fixes_carry_forward(marked, kept, fix) }
}

// A version that has a fix has the earlier ones too.
proof fn fixes_carry_forward(bug: Card, early: Version, late: Version) {
  claim every report in bug.reports {
    carries_forward(report.stated, early, late) and carries_forward(report.guessed, early, late)
  } by {
    fix_carries_forward(report.stated, early, late)
    fix_carries_forward(report.guessed, early, late)  // A guess is ordered like any version.
  }
}

spec fn carries_forward(seen_in: Version?, early: Version, late: Version) -> Bool {
  seen = seen_in else return true
  if not has_fix(seen_in, late) or late.is_before(early) { return true }
  is_other_build = not early.is_earlier_fix(late) and early.label != late.label
  not seen.is_before(early) and (has_fix(seen_in, early) or is_other_build)
}

proof fn fix_carries_forward(seen_in: Version?, early: Version, late: Version) {
  claim carries_forward(seen_in, early, late)

  if seen_in is some(seen) {
    order_is_consistent(seen, late, early)
    order_is_consistent(early, seen, late)
    order_is_consistent(late, early, seen)
  }
}
