// Says what merging two cards would do, and why.
import ./rules/card { Card, Report, Roles, combined }
import ./rules/people { count_on }
import ./rules/version { Verdict, Version, judge }
import ./wording

pub type Tone = plain | reopens | unsure | holds
pub data Forecast { tone: Tone, sentence: Text }

pub fn Forecast.new(dropped: Card, target: Card) -> Forecast {
  spec after = combined(dropped, target)
  spec was_closed = dropped.stage().is_closed or target.stage().is_closed
  claim (result.tone == :plain) == not was_closed
  claim (result.tone == :reopens) == (was_closed and not after.stage().is_closed)

  // It never says that a fix holds when the merge casts a new doubt on it.
  claim if result.tone == :holds and after.may_be_back() {
    if dropped.outlasts(target) { dropped.may_be_back() } else { target.may_be_back() }
  }

  // Nor does it if a report that joins has no version, or has one that isn't before the fix.
  claim if result.tone == :holds and after.status.fix is some(fix) {
    every report in (if dropped.outlasts(target) { target } else { dropped }).reports {
      report.version() is some(seen) and seen.is_before(fix)
    }
  }

  merged = combined(dropped, target)
  Roles { kept, joining, .. } = Roles(dropped, target)
  if kept.standing_fix() is some(fix) { return against_fix(kept, fix, joining) }
  if joining.standing_fix() is some(fix) {
    return Forecast { tone: :reopens, sentence: reopens_and_joins(joining, fix, kept, merged) }
  }

  has_overlap = count_on(merged) < count_on(dropped) + count_on(target)
  note = if has_overlap { " Whoever reported both counts once." } else { "" }
  Forecast {
    tone: :plain,
    sentence: "#{joining.id} joins #{merged.id} in {merged.stage().label}.{note}",
  }
}

fn reopens_and_joins(closed: Card, fix: Version, open: Card, merged: Card) -> Text {
  joins = "#{closed.id} reopens and joins #{open.id}"
  if merged.status.fix is some(later) and later != fix {
    is_or_may_be = if merged.has_come_back() { "is" } else { "may be" }
    return "{joins}, which {is_or_may_be} back after the later {later.name()} fix."
  }

  seen = wording.seen_in(most_telling(open, fix))
  "{joins} in {open.stage().label}: {seen} already has the {fix.name()} fix."
}

// Of several reports, the one that says most about the fix is quoted.
table weight(verdict: Verdict, is_guess: Bool) -> Int {
  :came_back   | false => 5
  :came_back   | true  => 4
  :other_build | _     => 3
  :no_version  | _     => 2
  :old_release | true  => 1
  :old_release | false => 0
}

fn most_telling(bug: Card, fix: Version) -> Report {
  bug.reports.max_by(it => weight(judge(it.version(), fix), it.guessed is not none))
    else panic("a card has a report")
}

fn against_fix(closed: Card, fix: Version, joining: Card) -> Forecast {
  telling = most_telling(joining, fix)
  seen = wording.seen_in(telling)
  the_fix = "the {fix.name()} fix"
  stays = "#{closed.id} stays {closed.stage().name}"
  waits = "#{closed.id} stays closed until the version is confirmed"
  (tone, sentence) = match judge(telling.version(), fix) {
    :came_back if telling.stated is none => (Tone.unsure, "{waits}: {seen} would have {the_fix}.")
    :came_back => (Tone.reopens, "#{closed.id} reopens: {seen} already has {the_fix}.")
    :other_build => (Tone.unsure, "{stays}: {seen} may not have {the_fix}.")
    :no_version => (Tone.unsure, "{stays}: #{telling.id} gives no version, so ask for one.")
    :old_release => (Tone.holds, "{stays}: {seen} is older than {the_fix}.")
  }

  Forecast { tone, sentence }
}
