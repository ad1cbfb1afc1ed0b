// The sentences that the page says about cards.
import ./reading/errors
import ./rules/card { Card, Report }

// Unsigned reports could be anyone's, so they're never counted as people.
pub fn headcount(bug: Card) -> Text {
  people = bug.reporters().size
  if people == 0 { "Unsigned" } else { people.with_noun("reporter", "reporters") }
}

pub fn version_range(bug: Card) -> Text {
  var versions = bug.reports.filter_map(report => report.version())
  versions.sort_with((a, b) => a.is_before(b))
  oldest = versions.first() else return "no version"
  newest = versions[versions.size - 1]
  if oldest.is_before(newest) { "{oldest.name()} – {newest.name()}" } else { oldest.name() }
}

pub fn first_error(bug: Card) -> Text? {
  bug.reports.flat_map(report => errors.messages(report.text)).first()
}

pub fn origin(report: Report) -> Text {
  "{report.reporter?.label() else "Unsigned"} · {report.version()?.name() else "no version"}"
}
