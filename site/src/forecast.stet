// Says what merging two cards would do, and why.
import ./rules/card { Card, combined }
import ./rules/version { Verdict, Version, judge }

pub type Tone = plain | reopens | unsure | holds
pub data Forecast { tone: Tone, sentence: Text }

pub fn Forecast.new(dropped: Card, target: Card) -> Forecast {
  merged = combined(dropped, target)
  survivor = if merged.id == target.id { target } else { dropped }
  joining = if merged.id == target.id { dropped } else { target }
  if survivor.standing_fix() is some(fix) { return against_fix(survivor, fix, joining) }

  has_overlap = merged.reporters().size < dropped.reporters().size + target.reporters().size
  note = if has_overlap { " Whoever reported both counts once." } else { "" }
  Forecast {
    tone: :plain,
    sentence: "#{joining.id} joins #{merged.id} in {merged.stage().label}.{note}",
  }
}

// Of several reports, the one that says most about the fix is quoted.
table weight(verdict: Verdict) -> Int {
  :came_back   => 3
  :other_build => 2
  :no_version  => 1
  :old_release => 0
}

fn against_fix(closed: Card, fix: Version, joining: Card) -> Forecast {
  telling = joining.reports.max_by(report => weight(judge(report.stated, fix)))
    else panic("a card has a report")
  seen = telling.stated?.name() else ""
  the_fix = "the {fix.name()} fix"
  stays = "#{closed.id} stays {closed.stage().name}"
  (tone, sentence) = match judge(telling.stated, fix) {
    :came_back => (Tone.reopens, "#{closed.id} reopens: {seen} already has {the_fix}.")
    :other_build => (Tone.unsure, "{stays}: {seen} may not have {the_fix}.")
    :no_version => (Tone.unsure, "{stays}: #{telling.id} gives no version, so ask for one.")
    :old_release => (Tone.holds, "{stays}: {seen} is older than {the_fix}.")
  }

  Forecast { tone, sentence }
}
