fn board_of(texts: [Str]) -> Board {
  var board = Board()
  for text in texts { board.add(Report { id: 0, text }, text) }
  board
}

// Each card's number and the texts of its reports.
fn Board.summary(self) -> List<Text> {
  @cards().map(found => "{found.id}:{found.reports.map(report => report.text).join("+")}")
}

test "a card that's split off takes the reports that it came with" {
  var board = board_of(["a", "b", "c", "d"])
  board.merge(1, 2)
  board.merge(2, 3)
  board.merge(4, 3)
  expect board.summary() == ["3:a+b+c+d"]
  board.split_off(2)
  expect board.summary() == ["2:a+b", "3:c+d"]
}

test "separating gives back every report as it was" (texts: [Text; 3]) {
  original = board_of([texts[0], texts[1], texts[2]])
  var board = copy original
  board.merge(1, 2)
  board.merge(2, 3)
  board.separate(3)
  expect board == original
}

test "a card can't be merged with itself, or twice" {
  var board = board_of(["a", "b"])
  expect board.merge(1, 1) is none and board.merge(1, 9) is none
  expect board.merge(1, 2) == 2
  expect board.merge(1, 2) is none and board.merge(2, 1) is none
}

test "a deleted card takes its reports with it, and its number isn't used again" {
  var board = board_of(["a", "b", "c"])
  board.merge(1, 3)
  board.delete(3)
  board.add(Report { id: 0, text: "d" }, "d")
  expect board.summary() == ["2:b", "4:d"]
}

test "a saved board reads back, unless a report in it has lost its card" {
  var board = board_of(["a", "b"])
  board.merge(1, 2)
  saved = json.encode(board)
  expect json.try_decode<Board>(saved) == board
  expect json.try_decode<Board>(saved.replace(`"joined":[2]`, `"joined":[7]`)) is none
}

fn Board.stage_of(self, id: Int) -> Stage? { @card(id).map(found => found.stage()) }

test "a card can't be closed without a fix that's later than its reports" {
  var board = board_of(["a"])
  board.state_version(1, Version.parse("2.9"))
  expect board.move(1, :verified) fails Refusal.needs_fix
  expect board.move(1, :fixed, fix: Version.parse("2.9.0")) fails Refusal.seen_since(_)
  board.move(1, :fixed, fix: Version.parse("2.10"))
  board.move(1, :verified)
  expect board.stage_of(1) == :verified
  board.move(1, :fixing)
  expect board.card(1)?.status == Status { stage: :fixing }
}

test "a bug that came back needs a new fix, unless the report is split off or corrected" {
  var board = board_of(["a", "b"])
  board.move(1, :verified, fix: Version.parse("2.9"))
  board.state_version(2, Version.parse("2.10"))
  board.merge(2, 1)
  expect board.stage_of(1) == :confirmed
  expect board.move(1, :fixed) fails Refusal.needs_fix

  match each(0..3) {
    0 => board.split_off(2)
    1 => board.state_version(2, Version.parse("2.1"))
    else => board.move(1, :verified, fix: Version.parse("2.11"))
  }

  expect board.stage_of(1) == :verified
}

test "a bug that may be back stays marked wherever it's moved, until it has a later fix" {
  var board = board_of(["a"])
  board.move(1, :fixed, fix: Version.parse("2.9"))
  board.add(Report { id: 0, text: "b", guessed: Version.parse("2.10") }, "b")
  board.merge(2, 1)
  board.move(1, each(Stage.verified, Stage.fixing))
  expect board.card(1)?.may_be_back() == true
  board.move(1, :fixed, fix: Version.parse("2.11"))
  expect board.card(1)?.may_be_back() == false
}

test "a report from before the later of two fixes doesn't keep the bug open" {
  var board = board_of(["a", "b", "c"])
  board.state_version(2, Version.parse("2.9"))
  board.state_version(3, Version.parse("2.11"))
  board.move(1, :verified, fix: Version.parse("2.8"))
  board.move(2, :fixed, fix: Version.parse("2.10"))
  board.merge(3, 2)

  (dropped, target) = each((1, 2), (2, 1))
  kept = board.merge(dropped, target) else panic("both are cards")
  expect board.stage_of(kept) == :confirmed
  board.split_off(3)
  expect board.stage_of(kept) == :fixed
}
