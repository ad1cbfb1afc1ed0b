// Lines a card's reports up by release, with its fix among them.
import ./card { Card, Report }
import ./version { Version }

pub data Release { version: Version, reports: List<Report>, carries_fix: Bool, has_fix: Bool }

fn is_same_release(a: Version?, b: Version) -> Bool {
  a is some(known) and not known.is_before(b) and not b.is_before(known)
}

// The oldest comes first. Reports that give no version are left out.
pub fn releases_of(bug: Card) -> List<Release> {
  var versions = bug.reports.filter_map(report => report.version())
  if bug.status.fix is some(fix) { versions.insert(0, fix) }
  versions.sort_with((a, b) => a.is_before(b))

  var found = List<Release>()
  for next in versions {
    if is_same_release(found.last()?.version, next) { continue }
    found.push(Release {
      version: Version { parts: next.parts },
      reports: bug.reports.filter(report => is_same_release(report.version(), next)),
      carries_fix: is_same_release(bug.status.fix, next),
      has_fix: bug.status.fix is some(fix) and not next.is_before(fix),
    })
  }

  found
}
