// The people on a card, each with their reports and what they last heard.
import unicode
import ./card { Card, Report }
import ./reply { Reply, Sent }
import ./reporters { Reporter, identity }

// The identity of someone who has an address is that address, folded.
pub data Person { key identity: Text, reports: List<Report> }

// Whose a report is, by the rule that a card's count uses.
spec fn author(report: Report, bug: Card) -> Text? {
  signatures = bug.reports.filter_map(it => it.reporter)
  identity((try report.reporter).folded(), signatures.map(signed => signed.folded()))
}

// They're in the order of their first reports. Unsigned reports are nobody's.
pub fn people_on(bug: Card) -> List<Person> {
  claim result.all_distinct(person => person.identity)
  claim every person in result {
    not person.reports.is_empty() and every report in person.reports {
      bug.reports.has(report) and author(report, bug) == person.identity
    }
  }

  claim every report in bug.reports {
    report.reporter is none or any person in result { person.reports.has(report) }
  }

  // However identities are worked out, an address belongs to just one person.
  claim every person in result {
    every report in person.reports { has_no_other_address(report, person.identity) }
  }

  everyone = bug.reports.filter_map(report => report.reporter).map(signed => signed.folded())
  var found = Map<Text, List<Report>>()
  for at, report in bug.reports {
    invariant every earlier in bug.reports[..at] {
      if author(earlier, bug) is some(who) {
        found.get(who) is some(reports) and reports.has(earlier)
      }
    }

    invariant every who, reports in found {
      not reports.is_empty() and every earlier in reports {
        bug.reports.has(earlier)
          and author(earlier, bug) == who
          and has_no_other_address(earlier, who)
      }
    }

    signed = report.reporter else continue
    found.get_or_insert(identity(signed.folded(), everyone), []).push(report)
  }

  found.map((who, reports) => Person { identity: who, reports })
}

pub spec fn has_no_other_address(report: Report, who: Str) -> Bool {
  if report.reporter is some(signed) {
    unicode.name_key(signed.email) == "" or unicode.name_key(signed.email) == who
  } else {
    true
  }
}

// The first name and the first address that they gave, as they were written.
pub fn Person.reporter(self) -> Reporter {
  claim if @has_address() {
    any report in @reports {
      report.reporter is some(signed) and signed.gives_address() and signed.email == result.email
    }
  }

  signatures = @reports.filter_map(report => report.reporter)
  Reporter {
    name: signatures.first_where(signed => not signed.name.is_empty())?.name else "",
    email: signatures.first_where(signed => signed.gives_address())?.email else "",
  }
}

pub fn Person.has_address(self) -> Bool {
  @reports.any(report => report.reporter is some(signed) and signed.gives_address())
}

pub fn Person.last_reply(self) -> Reply? {
  claim (result is none)
    == (not @has_address() or every report in @reports {
      every note in report.sent { note.address != @identity }
    })

  claim if result is some(last) {
    any report in @reports {
      any note in report.sent { note.reply == last and is_latest(note, self) }
    }
  }

  if not @has_address() { return none }
  notes = @reports.flat_map(report => report.sent).filter(note => note.address == @identity)
  latest = try notes.max_by(note => note.order)
  prove every report in @reports {
    every note in report.sent { note.address != @identity or notes.has(note) }
  }

  prove any report in @reports { report.sent.has(latest) }
  latest.reply
}

// Whether the note is for this person's address, and none on their reports is more recent.
spec fn is_latest(note: Sent, person: Person) -> Bool {
  note.address == person.identity and every report in person.reports {
    every other in report.sent {
      other.address != person.identity or other.order <= note.order
    }
  }
}

// Each report's reporter's last reply, by the report's number.
pub fn last_replies(bug: Card) -> Map<Int, Reply> {
  var found = Map<Int, Reply>()
  for person in people_on(bug) {
    last = person.last_reply() else continue
    for report in person.reports { found[report.id] = copy last }
  }

  found
}
