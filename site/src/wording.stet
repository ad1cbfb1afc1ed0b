// The sentences that the page says about cards.
import ./reading/errors
import ./reading/quoted
import ./rules/card { Card, Report }
import ./rules/people { Person }
import ./rules/reply { Reply }
import ./rules/version { Version }

// Unsigned reports could be anyone's, so they're never counted as people.
pub fn headcount(bug: Card) -> Text {
  count = people.count_on(bug)
  if count == 0 { "Unsigned" } else { count.with_noun("reporter", "reporters") }
}

pub fn seen_in(report: Report) -> Text {
  if report.version() is some(number) { version_among([report], number) } else { "no version" }
}

pub fn version_range(bug: Card) -> Text {
  var versions = bug.reports.filter_map(report => report.version())
  versions.sort_with((a, b) => a.is_before(b))
  oldest = versions.first() else return "no version"
  newest = versions[versions.size - 1]
  (from, to) = (version_among(bug.reports, oldest), version_among(bug.reports, newest))
  if oldest.is_before(newest) { "{from} – {to}" } else { from }
}

// A version is a guess unless one of the reports states it.
fn version_among(reports: [Report], number: Version) -> Text {
  is_stated = reports.any(report => report.stated is some(stated) and stated.is_same_build(number))
  if is_stated { number.name() } else { "{number.name()} (guess)" }
}

pub fn first_error(bug: Card) -> Text? {
  bug.reports.flat_map(report => errors.messages_in(quoted.excerpt(bug, report).text)).first()
}

pub fn origin(report: Report) -> Text {
  "{report.reporter?.label() else "Unsigned"} · {seen_in(report)}"
}

pub fn replies_owed(count: Int) -> Text { "{count.with_noun("reply", "replies")} owed" }

pub fn signatures(listed: [Person]) -> Text {
  listed.map(person => person.reporter().signature()).join(", ")
}

pub fn sent(last: Reply) -> Text {
  fix = last.fix else return "Sent: {last.kind.label}"
  "Sent: {last.kind.label} ({fix.name()})"
}
