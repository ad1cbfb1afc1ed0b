import ../reading/signatures { read_signature }
import ./card { Status }
import ./reply { Kind, Sent }
import ./version { Version }

// Each report is given by its signature and its notes.
fn people(signed: [(Str, List<Sent>)]) -> List<Person> {
  var reports = List<Report>()
  for at, (signature, sent) in signed {
    reports.push(Report { id: at + 1, text: "", reporter: read_signature(signature), sent })
  }

  people_on(Card { id: 1, title: "", status: Status {}, reports })
}

fn note(address: Str, order: Int, fix: Str) -> Sent {
  Sent { reply: Reply { kind: :please_update, fix: Version.parse(fix) }, address, order }
}

test "people come in the order of their first reports, with the address as it was first written" {
  found = people([
    ("ana", []), ("", []), ("BO@x.org", []), ("Cy", []), ("Bo <bo@x.org>", []),
    ("Ana <Ana@x.org>", []), ("Ana <ana@y.org>", []), ("ana@x.org", []),
  ])

  expect found.map(person => person.reporter().signature())
    == ["ana <Ana@x.org>", "Bo <BO@x.org>", "Cy", "Ana <ana@y.org>"]
  expect found.map(person => person.reports.map(report => "{report.id}").join(" "))
    == ["1 6 8", "3 5", "4", "7"]
  expect found.map(person => person.has_address()) == [true, true, false, true]
}

test "the last reply is the latest on any of their reports that was marked for their address" {
  found = people([
    ("ANA@x.org", [note("ana@x.org", 1, "1.1"), note("anna@x.org", 5, "1.5")]),
    ("Ana", [note("ana@x.org", 3, "1.3")]),
    ("Ana <ana@x.org>", [note("ana@x.org", 2, "1.2")]),
    ("bo@x.org", [note("ana@x.org", 4, "1.4")]),
  ])

  expect found.map(person => person.last_reply()?.fix?.name() else "") == ["1.3", ""]
}

test "a handle that looks like an address isn't one, and has no last reply" {
  person = people([("@ana@x.org", [note("ana@x.org", 1, "1.1")])])[0]
  expect not person.has_address() and person.last_reply() is none
}
