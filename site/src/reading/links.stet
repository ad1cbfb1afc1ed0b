// Finds pictures and web addresses. They're full of words, and none of those is about the bug.
import unicode

const schemes: List<Text> = ["http://", "https://"]
const brackets: List<Text> = ["()", "[]", "<>"]
const tag_opening = "<img"
const first_bytes = ascii_set("!<hH")

// The text with spaces in place of them and of any brackets around them. It has one for each byte,
// so the rest stays where it was.
pub fn blanked_in(text: Str) -> Text {
  if not text.contains("://") and not text.contains("![") and not text.has('<') { return text }

  var blanked = "", at = 0
  while text.bytes[at..].find_in(first_bytes) is some(offset) {
    at += offset
    size = size_of_link(text[at..]) else {
      at += 1
      continue
    }

    before = text[blanked.size..at]
    is_bracketed =
      brackets.any(pair => before.bytes.last() == pair[0] and text.get(at + size) == pair[1])
    margin = if is_bracketed { 1 } else { 0 }
    blanked.add(before[..before.size - margin])
    at += size + margin
    blanked.add(" ".repeat(at - blanked.size))
  }

  blanked.add(text[blanked.size..])
  blanked
}

// Whether a line had one of them, and no letter or digit besides.
pub fn are_all_of(line: Str, blanked: Str) -> Bool {
  line != blanked and not blanked.chars.any(c => unicode.is_letter(c) or unicode.is_digit(c))
}

// Each of these gives the size of what `rest` begins with, or none if it's something else.
fn size_of_link(rest: Str) -> Int? {
  match rest[0] {
    '!' => size_of_picture(rest)
    '<' => size_of_tag(rest)
    else => size_of_address(rest)
  }
}

// "![alt](address)" or "![alt][reference]".
fn size_of_picture(rest: Str) -> Int? {
  alt_end = 1 + try size_of_group(rest.bytes[1..], '[', ']')
  source = rest.bytes[alt_end..]
  alt_end + (size_of_group(source, '(', ')') else try size_of_group(source, '[', ']'))
}

// It gives up at the next picture, or a long line of unclosed ones would be read once for each.
fn size_of_group(rest: [u8], opening: u8, closing: u8) -> Int? {
  if rest.first() != opening { return none }
  var depth = 0
  for at, c in rest {
    if c == '\n' or rest[at..].starts_with("![") { return none }
    if c == opening { depth += 1 }
    if c == closing { depth -= 1 }
    if depth == 0 { return at + 1 }
  }

  none
}

fn size_of_tag(rest: Str) -> Int? {
  if not begins(rest, tag_opening) { return none }
  after_name = try rest.get(tag_opening.size)
  if not after_name.is_space() and after_name is not ('/' | '>') { return none }

  var quote: u8? = none
  for at in tag_opening.size..rest.size {
    c = rest[at]
    if quote is not none {
      if quote == c { quote = none }
    } else if c is '"' | '\'' and rest[at - 1] == '=' {
      quote = c
    } else if c is '<' | '>' {
      // A tag may be wrapped, but an "<img" in a sentence doesn't reach to a ">" further down.
      tag = rest[..=at]
      is_tag = c == '>' and (not tag.has('\n') or tag.lower_ascii().contains("src="))
      return if is_tag { tag.size } else { none }
    }
  }

  none
}

// An address may have brackets of its own, and ends at one that it didn't open.
fn size_of_address(rest: Str) -> Int? {
  scheme = try schemes.first_where(it => begins(rest, it))
  var end = rest.size, depth = 0
  for (at, c) in unicode.char_indices(rest) {
    if c is '(' | '[' { depth += 1 }
    if c is ')' | ']' { depth -= 1 }
    if depth < 0 or ends_an_address(c) {
      end = at
      break
    }
  }

  if end > scheme.size { end } else { none }
}

// Chinese and Japanese have no space after their punctuation.
fn ends_an_address(c: Char) -> Bool {
  c.is_space()
    or c is '<' | '>' | '"' | '`' | '“' | '”' | '—'
    or c is '、' | '。' | '，' | '；' | '：' | '！' | '？' | '（' | '）' | '「' | '」'
}

fn begins(text: Str, opening: Str) -> Bool {
  text.first_bytes(opening.size).bytes.equals_no_case_ascii(opening)
}
