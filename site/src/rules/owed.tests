import ../reading/pasted { read_report }
import ../reading/signatures { read_signature }
import ../sample { sample_board }
import ./card { Stage }

fn card(stage: Stage, fix: Str, texts: [Str]) -> Card {
  Card {
    id: 1,
    title: "It's \"stuck\"",
    status: Status { stage, fix: Version.parse(fix) },
    reports: texts.map(text => read_report(text.replace(" / ", "\n"))),
  }
}

fn summary(bug: Card) -> Text {
  groups(bug).map(group => "{group.reply.kind.label} {group.addresses()}").join("; ")
}

test "on a closed card, only those who gave nothing but earlier versions are asked to update" {
  (first, second, expected) = each(
    ("Version: 2.9", "Any news?", "Please update"),
    ("I'm on 2.9", "Version: 2.8", "Please update"),
    ("Any news?", "Any news?", "Which version?"),
    ("Version: 2.9", "Version: 2.10-rc1", "Which version?"),
    ("I'm on 2.11", "Version: 2.9", "Which version?"),
  )
  stage = each(Stage.fixed, Stage.verified)
  bug = card(stage, "2.10", ["From: a@x.org / {first}", "From: A@x.org / {second}"])
  expect summary(bug) == "{expected} a@x.org"
}

test "on an open card, someone who has heard nothing is due a reply only if they saw it return" {
  texts = [
    "From: a@x.org / Version: 2.9",
    "From: b@x.org / I'm on 3.0",
    "From: c@x.org / Version: 3.0",
  ]
  expect summary(card(each(Stage.all), "2.10", [texts[0], texts[1], texts[2]]))
    == "Not fixed c@x.org"
  expect summary(card(:fixing, "", [texts[0], texts[1], texts[2]])) == ""
}

test "a reply is owed again just if its kind or its fix is another" {
  (kind, fix, is_same) = each(
    (Kind.please_update, "2.10.0", true),
    (Kind.please_update, "2.10-beta", false),
    (Kind.please_update, "2.10+4512", false),
    (Kind.please_update, "2.11", false),
    (Kind.which_version, "2.10", false),
    (Kind.not_fixed, "", false),
  )
  var bug = card(:fixed, "2.10", ["From: a@x.org / Version: 2.9"])
  reply = Reply { kind, fix: Version.parse(fix) }
  bug.reports[0].sent.push(Sent { reply, address: "a@x.org", order: 1 })
  expect summary(bug) == if is_same { "" } else { "Please update a@x.org" }

  bug.status = Status { stage: :inbox }
  expect summary(bug) == if kind == :not_fixed { "" } else { "Not fixed a@x.org" }
}

test "people without an address are named where they're due a reply, and are owed nothing" {
  texts: List<Str> = ["From: Bo / Version: 2.9", "From: Cy / Version: 3.0", "Version: 3.0"]
  (fix, expected) = each(("3.1", "Bo Cy"), ("2.10", "Cy"))
  bug = card(:fixed, fix, texts)
  expect unreachable(bug).map(person => person.reporter().name).join(" ") == expected
  expect groups(bug).is_empty()
}

test "each message has the card's title, and its fix as it was typed" {
  texts: List<Str> = ["From: a@x.org / Hm", "From: b@x.org / Version: 2.9"]
  expect groups(card(:fixed, "2.10.0", texts)).map(group => group.message()) == [
    `We fixed "It's "stuck"" in version 2.10.0. Please update to that version or a later one.`,
    `We fixed "It's "stuck"" in version 2.10.0. If you still see it, please tell us exactly which version you have.`,
  ]
  expect groups(card(:fixed, "2.9", texts)).map(group => group.message())
    == [`"It's "stuck"" isn't fixed after all. We'll write again when it is.`]
}

fn mark_all(edit bugs: Board) {
  listed = groups_by_card(bugs.cards())
  mark_sent(edit bugs, listed)
}

fn summary_of(bugs: Board, id: Int) -> Text { summary(bugs.card(id) else panic("no such card")) }

test "a note counts again once its address is corrected back" {
  var bugs = sample_board()
  mark_all(edit bugs)
  bugs.correct_reporter(5, read_signature("aiko@example.com"))
  expect summary_of(bugs, 4) == "Please update aiko@example.com"
  mark_all(edit bugs)
  bugs.correct_reporter(5, read_signature("Aiko@example.org"))
  expect summary_of(bugs, 4) == ""
}

test "of two replies that were marked together, the one on the higher card is the later" {
  var bugs = sample_board()
  bugs.correct_reporter(7, read_signature("jonas@example.com"))
  bugs.state_version(7, Version.parse("2.9.5"))
  mark_all(edit bugs)

  // Jonas heard "Please update" on #4, and then "Not fixed" on #6.
  expect bugs.merge(6, 4) == 4
  expect summary_of(bugs, 4) == "Please update jonas@example.com, dele@example.net"
}

test "a marking covers just who was shown, and the reply that they were shown for" {
  var bugs = sample_board()
  shown = groups_by_card(bugs.cards())
  bugs.merge(16, 4)
  bugs.move(3, :fixing)
  bugs.delete(1)
  mark_sent(edit bugs, shown)
  expect summary_of(bugs, 4) == "Please update owen@example.org"
  expect summary_of(bugs, 3) == "Not fixed priya@example.net"
}
