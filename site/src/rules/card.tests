fn card(id: Int, stage: Stage, fix: Str, seen_in: Str) -> Card {
  Card {
    id,
    title: "",
    status: Status { stage, fix: Version.parse(fix) },
    reports: [Report { id, text: "", stated: Version.parse(seen_in) }],
  }
}

// The number and the stage that two cards end up with, which is the same in either direction.
fn outcome(a: Card, b: Card) -> (Int, Stage) {
  expect combined(a, b) == combined(b, a)
  (combined(a, b).id, combined(a, b).stage())
}

test "a report that isn't known to have the fix leaves a bug closed" {
  stage = each(Stage.fixed, Stage.verified)
  seen_in = each("2.9.9", "2.10-beta", "")
  expect outcome(card(1, stage, "2.10", "2.8"), card(2, :inbox, "", seen_in)) == (1, stage)
}

test "a report from the fixed version or a later one reopens a bug" {
  stage = each(Stage.fixed, Stage.verified)
  seen_in = each("2.9.0", "2.10")
  expect outcome(card(1, stage, "2.9", "2.8"), card(2, :inbox, "", seen_in)) == (1, :confirmed)
}

test "of two fixes, the later one counts" {
  expect outcome(card(1, :verified, "2.8", "2.7"), card(2, :fixed, "2.10", "2.9")) == (2, :fixed)
}

test "the card that's further along keeps its place" {
  expect outcome(card(1, :confirmed, "", "2.7"), card(2, :fixing, "", "2.9")) == (2, :fixing)
}

test "a bug that came back remembers its fix when it meets a confirmed card" {
  expect outcome(card(1, :fixed, "2.8", "2.9"), card(2, :confirmed, "", "2.7")) == (1, :confirmed)
}

test "between equals, the target keeps its number" {
  expect combined(card(1, :inbox, "", ""), card(2, :inbox, "", "")).id == 2
}

fn with_guess(id: Int, stage: Stage, fix: Str, guess: Str) -> Card {
  Card {
    ..card(id, stage, fix, ""),
    reports: [Report { id, text: "", guessed: Version.parse(guess) }],
  }
}

test "of two bugs that came back, the one with the later fix counts" {
  stage = each(Stage.verified, Stage.confirmed, Stage.fixing)
  (early, late) = (card(1, stage, "2.8", "2.9"), card(2, :fixed, "2.10", "2.11"))
  expect outcome(early, late) == if stage == :fixing { (1, :fixing) } else { (2, :confirmed) }
  expect combined(early, late).status.fix == late.status.fix
}

test "a bug that may be back remembers its fix when it meets a card in its column" {
  stage = each(Stage.inbox, Stage.confirmed, Stage.fixing)
  expect outcome(with_guess(1, stage, "2.8", "2.9"), card(2, stage, "", "2.7")) == (1, stage)
}

test "a guess against a later fix doesn't reopen a closed bug" {
  expect outcome(card(1, :fixed, "2.8", "2.7"), with_guess(2, :confirmed, "2.10", "2.11"))
    == (1, :fixed)
}

test "a fix that an open card no longer shows has no say" {
  expect outcome(card(1, :fixed, "2.8", "2.9"), card(2, :inbox, "2.10", "2.7")) == (1, :confirmed)
}

test "outside Fixing, the card with the only fix keeps its place, even if it's further back" {
  expect outcome(card(1, :inbox, "2.8", "2.9"), card(2, :confirmed, "", "2.7")) == (1, :inbox)
}

test "once a closed bug is reopened, a later fix that's only in doubt counts" {
  doubted = with_guess(2, :inbox, "2.10", "2.11")
  late = Card { ..doubted, reports: doubted.reports + card(3, :inbox, "", "2.9").reports }
  closed = card(1, :verified, "2.8", "2.7")
  expect outcome(closed, late) == (2, :inbox) and combined(closed, late).may_be_back()
}

test "of two cards in Fixing, the one with the later fix keeps its place" {
  expect outcome(card(1, :fixing, "2.8", "2.9"), card(2, :fixing, "2.10", "2.11")) == (2, :fixing)
}
