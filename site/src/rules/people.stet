// The people on a card, each with their reports and what they last heard.
import ./card { Card, Report }
import ./reply { Reply }
import ./reporters { Reporter, identity }

// The identity of someone who has an address is that address, folded.
pub data Person { key identity: Text, reports: List<Report> }

// They're in the order of their first reports. Unsigned reports are nobody's.
pub fn people_on(bug: Card) -> List<Person> {
  everyone = bug.reports.filter_map(report => report.reporter).map(signed => signed.folded())
  var found = Map<Text, List<Report>>()
  for report in bug.reports {
    signed = report.reporter else continue
    found.get_or_insert(identity(signed.folded(), everyone), []).push(report)
  }

  found.map((who, reports) => Person { identity: who, reports })
}

// The first name and the first address that they gave, as they were written.
pub fn Person.reporter(self) -> Reporter {
  signatures = @reports.filter_map(report => report.reporter)
  Reporter {
    name: signatures.first_where(signed => not signed.name.is_empty())?.name else "",
    email: signatures.first_where(signed => signed.gives_address())?.email else "",
  }
}

pub fn Person.has_address(self) -> Bool {
  @reports.any(report => report.reporter is some(signed) and signed.gives_address())
}

pub fn Person.last_reply(self) -> Reply? {
  if not @has_address() { return none }
  notes = @reports.flat_map(report => report.sent).filter(note => note.address == @identity)
  notes.max_by(note => note.order)?.reply
}

// Each report's reporter's last reply, by the report's number.
pub fn last_replies(bug: Card) -> Map<Int, Reply> {
  var found = Map<Int, Reply>()
  for person in people_on(bug) {
    last = person.last_reply() else continue
    for report in person.reports { found[report.id] = copy last }
  }

  found
}
