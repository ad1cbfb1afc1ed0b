test "the forms of a word share a stem" {
  expect stem(each("crash", "Crashes", "CRASHED", "crashing")) == "crash"
  expect stem(each("paste", "pasted", "pasting", "pastes")) == "past"
  expect stem("process") == stem("processes")
}

test "filler, numbers and punctuation have no stem" {
  expect stem(each("The", "please", "to", "2027", " ... ")) is none
}

test "marking words changes none of the text" (before: Text, after: Text) {
  text = "{before} Crashed {after}"
  pieces = mark(text, ["crashes"])
  expect pieces.map(piece => piece.text).join("") == text
  expect pieces.has(Piece { text: "Crashed", is_marked: true })
}
