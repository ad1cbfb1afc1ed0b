// The people on a card, each with their reports and what they last heard. A card's count, its
// avatars and its replies all come from `by_person`.
import unicode
import ./card { Card, Report }
import ./reply { Reply, Sent }
import ./reporters { Reporter, identity, people_among }

// The identity of someone who has an address is that address, folded.
pub data Person { key identity: Text, reports: List<Report> }

// Whose a report is.
spec fn author(report: Report, bug: Card) -> Text? {
  signatures = bug.reports.filter_map(it => it.reporter)
  identity((try report.reporter).folded(), signatures.map(signed => signed.folded()))
}

// Gives each person's identity, with the places of their reports among the card's. It copies no
// report, since a column counts the people on each of its cards.
fn by_person(bug: Card) -> Map<Text, List<Int>> {
  spec signatures = bug.reports.filter_map(report => report.reporter)
  claim result.size == people_among(signatures).size
  claim every who, places in result {
    not places.is_empty() and every at in places { is_by(bug, at, who) }
  }

  claim every at, report in bug.reports {
    report.reporter is none or any _, places in result { places.has(at) }
  }

  folded = bug.reports.map(report => report.reporter?.folded())
  everyone = folded.filter_map(signed => signed)
  prove everyone == signatures.map(signed => signed.folded())
  spec people = people_among(signatures)
  proof reporters.identities_are_people(signatures)
  prove every signed in everyone { people.has(identity(signed, everyone)) }
  var found = Map<Text, List<Int>>()
  for at, signature in folded {
    signed = signature else continue
    found.get_or_insert(identity(signed, everyone), []).push(at)
  }

  // The keys are just the people, and neither list has a repeat.
  prove every at, report in bug.reports {
    if report.reporter is some(signed) {
      folded[at] == signed.folded() and found.has(identity(signed.folded(), everyone))
    }
  }

  prove every who in people { found.has(who) }
  proof pigeonhole(found.keys(), who => who, people)
  proof pigeonhole(people, who => who, found.keys())
  found
}

spec fn is_by(bug: Card, at: Int, who: Str) -> Bool {
  bug.reports.get(at) is some(report)
    and author(report, bug) == who
    and has_no_other_address(report, who)
}

// They're in the order of their first reports. Unsigned reports are nobody's.
pub fn people_on(bug: Card) -> List<Person> {
  claim result.all_distinct(person => person.identity)
  claim every person in result {
    not person.reports.is_empty() and every report in person.reports {
      bug.reports.has(report) and author(report, bug) == person.identity
    }
  }

  claim every report in bug.reports {
    report.reporter is none or any person in result { person.reports.has(report) }
  }

  // However identities are worked out, an address belongs to just one person.
  claim every person in result {
    every report in person.reports { has_no_other_address(report, person.identity) }
  }

  by_person(bug)
    .map((who, places) => Person { identity: who, reports: places.map(at => bug.reports[at]) })
}

// One reporter counts once per bug.
pub fn count_on(bug: Card) -> Int {
  claim result == people_among(bug.reports.filter_map(report => report.reporter)).size
  claim (result == 0) == every report in bug.reports { report.reporter is none }

  by_person(bug).size
}

// How each person signed their first report, which may lack a name or an address that they gave
// later.
pub fn first_signatures(bug: Card) -> List<Reporter> {
  claim result.size == count_on(bug) and result.size == people_on(bug).size
  claim every at, person in people_on(bug) { person.reports.first()?.reporter == result[at] }

  by_person(bug).map((_, places) => bug.reports[places[0]].reporter else panic("it's signed"))
}

pub spec fn has_no_other_address(report: Report, who: Str) -> Bool {
  if report.reporter is some(signed) {
    unicode.name_key(signed.email) == "" or unicode.name_key(signed.email) == who
  } else {
    true
  }
}

// The first name and the first address that they gave, as they were written.
pub fn Person.reporter(self) -> Reporter {
  claim if @has_address() {
    any report in @reports {
      report.reporter is some(signed) and signed.gives_address() and signed.email == result.email
    }
  }

  signatures = @reports.filter_map(report => report.reporter)
  Reporter {
    name: signatures.first_where(signed => not signed.name.is_empty())?.name else "",
    email: signatures.first_where(signed => signed.gives_address())?.email else "",
  }
}

pub fn Person.has_address(self) -> Bool {
  @reports.any(report => report.reporter is some(signed) and signed.gives_address())
}

pub fn Person.last_reply(self) -> Reply? {
  claim (result is none)
    == (not @has_address() or every report in @reports {
      every note in report.sent { note.address != @identity }
    })

  claim if result is some(last) {
    any report in @reports {
      any note in report.sent { note.reply == last and is_latest(note, self) }
    }
  }

  if not @has_address() { return none }
  notes = @reports.flat_map(report => report.sent).filter(note => note.address == @identity)
  latest = try notes.max_by(note => note.order)
  prove every report in @reports {
    every note in report.sent { note.address != @identity or notes.has(note) }
  }

  prove any report in @reports { report.sent.has(latest) }
  latest.reply
}

// Whether the note is for this person's address, and none on their reports is more recent.
spec fn is_latest(note: Sent, person: Person) -> Bool {
  note.address == person.identity and every report in person.reports {
    every other in report.sent {
      other.address != person.identity or other.order <= note.order
    }
  }
}

// Each report's reporter's last reply, by the report's number.
pub fn last_replies(bug: Card) -> Map<Int, Reply> {
  var found = Map<Int, Reply>()
  for person in people_on(bug) {
    last = person.last_reply() else continue
    for report in person.reports { found[report.id] = copy last }
  }

  found
}
