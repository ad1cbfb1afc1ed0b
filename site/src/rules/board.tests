fn board_of(texts: [Str]) -> Board {
  var board = Board()
  for text in texts { board.add(Report { id: 0, text }, text) }
  board
}

// Each card's number and the texts of its reports.
fn Board.summary(self) -> List<Text> {
  @cards().map(found => "{found.id}:{found.reports.map(report => report.text).join("+")}")
}

test "a card that's split off takes the reports that it came with" {
  var board = board_of(["a", "b", "c", "d"])
  board.merge(1, 2)
  board.merge(2, 3)
  board.merge(4, 3)
  expect board.summary() == ["3:a+b+c+d"]
  board.split_off(2)
  expect board.summary() == ["2:a+b", "3:c+d"]
}

test "separating gives back every report as it was" (texts: [Text; 3]) {
  original = board_of([texts[0], texts[1], texts[2]])
  var board = copy original
  board.merge(1, 2)
  board.merge(2, 3)
  board.separate(3)
  expect board == original
}

test "a card can't be merged with itself, or twice" {
  var board = board_of(["a", "b"])
  expect board.merge(1, 1) is none and board.merge(1, 9) is none
  expect board.merge(1, 2) == 2
  expect board.merge(1, 2) is none and board.merge(2, 1) is none
}

test "a deleted card takes its reports with it, and its number isn't used again" {
  var board = board_of(["a", "b", "c"])
  board.merge(1, 3)
  board.delete(3)
  board.add(Report { id: 0, text: "d" }, "d")
  expect board.summary() == ["2:b", "4:d"]
}

test "a saved board reads back, unless a report in it has lost its card" {
  var board = board_of(["a", "b"])
  board.merge(1, 2)
  saved = json.encode(board)
  expect json.try_decode<Board>(saved) == board
  expect json.try_decode<Board>(saved.replace(`"joined":[2]`, `"joined":[7]`)) is none
}

fn Board.stage_of(self, id: Int) -> Stage? { @card(id).map(found => found.stage()) }

test "a card can't be closed without a fix that's later than its reports" {
  var board = board_of(["a"])
  board.state_version(1, Version.parse("2.9"))
  expect board.move(1, :verified) fails Refusal.needs_fix
  expect board.move(1, :fixed, fix: Version.parse("2.9.0")) fails Refusal.seen_since(_)
  board.move(1, :fixed, fix: Version.parse("2.10"))
  board.move(1, :verified)
  expect board.stage_of(1) == :verified
  board.move(1, :fixing)
  expect board.card(1)?.status == Status { stage: :fixing }
}

test "a bug that came back needs a new fix, unless the report is split off or corrected" {
  var board = board_of(["a", "b"])
  board.move(1, :verified, fix: Version.parse("2.9"))
  board.state_version(2, Version.parse("2.10"))
  board.merge(2, 1)
  expect board.stage_of(1) == :confirmed
  expect board.move(1, :fixed) fails Refusal.needs_fix

  match each(0..3) {
    0 => board.split_off(2)
    1 => board.state_version(2, Version.parse("2.1"))
    else => board.move(1, :verified, fix: Version.parse("2.11"))
  }

  expect board.stage_of(1) == :verified
}

test "a bug that may be back stays marked wherever it's moved, until it has a later fix" {
  var board = board_of(["a"])
  board.move(1, :fixed, fix: Version.parse("2.9"))
  board.add(Report { id: 0, text: "b", guessed: Version.parse("2.10") }, "b")
  board.merge(2, 1)
  board.move(1, each(Stage.verified, Stage.fixing))
  expect board.card(1)?.may_be_back() == true
  board.move(1, :fixed, fix: Version.parse("2.11"))
  expect board.card(1)?.may_be_back() == false
}

test "a report from before the later of two fixes doesn't keep the bug open" {
  var board = board_of(["a", "b", "c"])
  board.state_version(2, Version.parse("2.9"))
  board.state_version(3, Version.parse("2.11"))
  board.move(1, :verified, fix: Version.parse("2.8"))
  board.move(2, :fixed, fix: Version.parse("2.10"))
  board.merge(3, 2)

  (dropped, target) = each((1, 2), (2, 1))
  kept = board.merge(dropped, target) else panic("both are cards")
  expect board.stage_of(kept) == :confirmed
  board.split_off(3)
  expect board.stage_of(kept) == :fixed
}

// Each of #1, #2 and #3 is back after the fix that's its title. #4 and #5 are in Fixing.
fn three_returns() -> Board {
  var board = board_of(["2.8", "2.9", "2.10", "d", "e"])
  for id in 1..=3 {
    board.move(id, :fixed, fix: Version.parse(board.card(id)?.title else ""))
    board.state_version(id, Version.parse("3.0"))
  }

  for id in 4..=5 { board.move(id, :fixing) }
  board
}

fn Board.fix_of(self, id: Int) -> Text { @card(id)?.shown_fix()?.name() else "" }

test "a card in Fixing has the latest fix that's still merged with it, whatever the order" {
  orders: List<List<Int>> = [[1, 2, 3], [1, 3, 2], [2, 1, 3], [2, 3, 1], [3, 1, 2], [3, 2, 1]]
  (merges, splits) = (each(orders), each(orders))
  var board = three_returns()
  for id in merges { board.merge(id, 4) }
  for at, id in splits {
    expect board.fix_of(4) == three_returns().fix_of(splits[at..].max() else 0)
    board.split_off(id)
  }

  expect board == three_returns()
}

test "a taken fix is saved with its lender as from, which is what saved boards have" {
  var board = three_returns()
  board.merge(3, 4)
  saved = json.encode(board)
  expect saved.contains(`"taken":[{"fix":{"parts":[2,10],"label":""},"from":3}]`)
  expect json.decode_strict<Board>(saved) == board
}

test "a card gets its own fix back, and not an earlier one, when a later one is split off" {
  var board = three_returns()
  board.move(2, :fixing)
  board.merge(3, 2)
  board.merge(1, 2)
  board.move(2, :inbox)
  expect board.fix_of(2) == "2.10"
  if each(true, false) { board.split_off(3) } else { board.separate(2) }
  expect board.fix_of(2) == "2.9" and board.stage_of(2) == :inbox
}

test "a fix that was passed on leaves with either card that carried it" {
  var board = three_returns()
  board.state_version(5, Version.parse("3.0"))
  board.merge(3, 4)
  board.move(4, :confirmed)
  expect board.merge(5, 4) == 5 and board.fix_of(5) == "2.10"

  (id, left_on_4) = each((3, ""), (4, "2.10"))
  board.split_off(id)
  expect board.card(5)?.status == Status { stage: :fixing }
  board.split_off(4)
  expect board.fix_of(4) == left_on_4
}

test "a fix that a card no longer shows gives way to an earlier one, and is there after a split" {
  var board = three_returns()
  board.move(3, :fixing)
  board.state_version(3, none)
  before = copy board
  board.merge(1, 3)
  expect board.fix_of(3) == "2.8"
  board.split_off(1)
  expect board == before
}

test "a fix leaves with the card that brought it, even if its host once had the same one" {
  var board = three_returns()
  board.move(4, :fixed, fix: Version.parse("2.10"))
  board.state_version(4, Version.parse("3.0"))
  board.move(4, :fixing)
  board.state_version(4, none)
  board.merge(3, 4)
  board.move(4, :confirmed)
  board.state_version(5, Version.parse("3.0"))
  expect board.merge(4, 5) == 5 and board.fix_of(5) == "2.10"
  board.split_off(3)
  expect board.fix_of(5) == ""
}
