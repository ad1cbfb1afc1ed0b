import ../sample { sample_board }

fn suggested(board: Board, id: Int) -> List<Int> {
  subject = board.card(id) else panic("no such card")
  suggest(board, Index(texts_of(board.cards())), subject).map(suggestion => suggestion.card_id)
}

test "each duplicate in the sample's inbox is matched with its bug, and with nothing else" {
  sample = sample_board()
  expect suggested(sample, 17) == [1]
  expect suggested(sample, 16) == [4]
  expect suggested(sample, 15) == [8]
  expect suggested(sample, 14) == [13]
  expect suggested(sample, 12).is_empty()
}

test "a card that was ruled out stays so, in both directions and after a merge" {
  var sample = sample_board()
  sample.tell_apart(14, 13)
  expect suggested(sample, 14).is_empty() and suggested(sample, 13).is_empty()
  sample.merge(13, 11)
  expect suggested(sample, 14).is_empty() and suggested(sample, 11).is_empty()
}

test "the closest card is suggested first" {
  var sample = sample_board()
  sample.add(card.Report { id: 0, text: sample.entries.get(16)?.report.text else "" }, "A copy")
  expect suggested(sample, 18) == [16, 4]
}
