fn left(text: Str) -> Text {
  blanked_in(text).words().list().map(word => "{word}").join(" ")
}

test left {
  "See [the log](https://x.org/a_(1)), twice" => "See [the log] , twice"
  "![a](b.png)Tags<img src=c>vanish![d][e]"   => "Tags vanish"
  `<a href="https://x.org">Tags</a> vanish`   => `<a href=" ">Tags</a> vanish`
  "(see https://x.org)Tags vanish"            => "(see )Tags vanish"
  "https://x.org/a，同步后笔记重复"           => "，同步后笔记重复"
}

test "what only resembles a picture or a web address is kept" {
  text = each(
    "Links to http:// and https:// break",
    "ftp://x.org and www.x.org don't open",
    "It hangs![sometimes] (offline)",
    "![unclosed](picture\nIt hangs)",
    "<image> and <imgs> vanish",
    "An <img tag vanishes\n> Did it?",
  )
  expect blanked_in(text) == text
}

type Pieces = List<(Text, u8)> where it.size <= 8

test "blanking moves nothing" (pieces: Pieces) {
  marks: List<Str> = ["![", "](", ")", "]", "<img ", "src=\"", ">", "(", "https://", "\r\n"]
  text = pieces.map(((piece, at)) => "{piece}{marks[Int(at) % marks.size]}").join("")
  blanked = blanked_in(text)
  expect blanked.size == text.size
  for at, c in text.bytes { expect blanked[at] == c or blanked[at] == ' ' }
}
