import ../sample { sample_board }

test "a card comes back after its host is given a fix, merged, renamed and split off" {
  var before = sample_board()
  before.move(8, :confirmed)
  steps: List<Step> = [
    :move(4, :verified, Version.parse("2.11")),
    :move(3, :fixed, Version.parse("3.0")),
    :merge(4, 3),
    :merge(17, 3),
    :rename(3, "Everything"),
    :split_off(4),
    :delete(3),
  ]
  after = split_off_later(before, 8, 4, 8, steps) else panic("#8 joins #4")
  expect after.card(8) == before.card(8)
  expect after.card(4)?.stage() == :verified and after.card_of(17) is none
}
