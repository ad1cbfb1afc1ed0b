// Finds the name and the address in a signature, among whatever marks a mail or a page put there.
// Take `_Kim Lee <mailto:kim@x.org>_`:
//
// 1. `without_paired_marks` takes off the marks that are around all of it, here the underscores.
// 2. `places_in` finds each address, as the word around an "@", here kim@x.org.
// 3. `senders_address` picks the one that's the sender's.
// 4. `name_in` trims the text on each side of that one, and what's left is the name, Kim Lee.
import unicode { is_word_char }
import ../rules/reporters { Reporter }

const link_prefix = "mailto:"
const emphasis = ascii_set("_# ")

// An address may begin with one of these, so they wrap it only in pairs.
const paired_marks = ascii_set("_~'")

// An address, as it's `written` with the marks that touch it. `before` goes back to the last one.
data Place { before: Text, written: Text, address: Text, is_angled: Bool }

// Reads "Ana Ruiz", "ana@example.com" or "Ana Ruiz <ana@example.com>", with or without Markdown.
pub fn read_signature(signature: Str) -> Reporter? {
  (name, email) = name_and_address(signature)
  if name.is_empty() and email.is_empty() { none } else { Reporter { name, email } }
}

// Either is empty if the signature has none. Any other address stays in the name.
fn name_and_address(signature: Str) -> (Text, Text) {
  (places, rest) = places_in(without_paired_marks(signature))
  address = senders_address(places) else return (name_in(rest), "")

  var parts = List<Text>(), part = ""
  for place in places {
    part.add(place.before)
    if unicode.equals_no_case(place.address, address) {
      parts.push(name_in(replace(edit part, "")))
    } else {
      part.add(place.written)
    }
  }

  parts.push(name_in(part + rest))
  (without_round_brackets(parts.filter(it => not it.is_empty()).join(" ")), address)
}

// It's the first address, unless a later one in "<…>" shows that the first is part of a name.
fn senders_address(places: [Place]) -> Text? {
  // "Ana@Acme" is a name if there's a whole address beside it.
  first = places.find_where(place => place.address.cut('@').1?.has('.') == true) else 0
  var chosen = try places.get(first), between = ""
  for later in places[first + 1..] {
    between.add(later.before)
    if not later.is_angled { continue }
    if chosen.is_angled and not ends_a_name(between) { break }
    chosen = later
    between = ""
  }

  chosen.address
}

// Whether what's between two addresses in "<…>" shows that the first is in the second's name.
// Otherwise the second is someone else's, as in "Ana <…>, Bo <…>".
fn ends_a_name(between: Str) -> Bool {
  between.count("\"") % 2 == 1
    or not without_mailto(between).chars.any(c => is_word_char(c) or c is ',' | ';')
}

// Returns each address in its place, and the text that comes after them all.
fn places_in(signature: Str) -> (List<Place>, Text) {
  // One of these that's alone in the signature can't be Markdown.
  unpaired = ['*', '`'].filter(mark => signature.count("{mark}") == 1)
  var found = List<Place>(), passed = "", rest = signature
  while rest.cut('@') is (head, some(tail)) {
    (before, left) =
      unicode.split_suffix_where(head, c => not borders_address(c) or unpaired.has(c))
    (right, after) = unicode.split_prefix_where(tail, c => not borders_address(c) and c != '|')
    rest = after
    bare = address_of(left, right) else {
      passed.add("{head}@{right}")
      continue
    }

    ahead = without_mailto(before)
    lead = unicode.split_suffix_where(ahead, c => is_padding(c) or is_opening_bracket(c)).1
    found.push(Place {
      before: replace(edit passed, "") + before,
      written: "{left}@{right}",
      address: if ahead == before { bare } else { bare.percent_decode() else bare },
      is_angled: lead.has('<'),
    })
  }

  (found, passed + rest)
}

// Takes the word on each side of an "@". A link may go on after its address, with "?subject=…".
fn address_of(left: Str, right: Str) -> Text? {
  (domain, closing) = unicode.split_suffix_where(right.cut('?').0, c => not is_word_char(c))
  var mailbox = unicode.split_prefix_where(left, cannot_begin_address).1
  for mark in reverse closing.bytes {
    if paired_marks.has(mark) and mailbox.get(0) == mark {
      mailbox = unicode.split_prefix_where(mailbox[1..], cannot_begin_address).1
    }
  }

  if mailbox.is_empty() { none } else { "{mailbox}@{domain}" }
}

fn cannot_begin_address(c: Char) -> Bool {
  c is '.' | '|' | '{' | '*' | '`' or (c > '~' and not is_word_char(c))
}

// Reads the text on one side of an address, which may have that address's brackets at its ends.
fn name_in(part: Str) -> Text {
  // In "<mailto:ana@x.org|Ana>", the name is inside the link.
  outside = part.strip_prefix("|")?.replace_first(">", "") else "{without_mailto(part)}"
  after =
    unicode.split_prefix_where(outside, c => borders_name(c) or is_closing_bracket(c) or c == '.').1
  bare = unicode.split_suffix_where(after, c => borders_name(c) or is_opening_bracket(c)).0
  plain = without_paired_marks(bare).trim_start_chars(emphasis)
  name = plain.strip_prefix("[")?.strip_suffix("]") else plain
  words = unicode.words(name).filter(word => word.bytes.any(c => c != '_'))
  words.map(word => "{word.trim_prefix("@")}").join(" ")
}

// "(Ana Ruiz)" loses its brackets, and "(Ana) at (Acme)" doesn't.
fn without_round_brackets(name: Str) -> Text {
  inside = name.trim_suffix(".").strip_prefix("(")?.strip_suffix(")") else return name
  if inside.cut('(').0.has(')') { name } else { name_in(inside) }
}

// The text less any pairs of marks that are around all of it, as those of "_Ana_ _Ruiz_" aren't.
fn without_paired_marks(text: Str) -> Str {
  marked = unicode.trim_where(text, is_padding)
  var inside = marked
  while inside.size > 1 and paired_marks.has(inside[0]) and inside[0] == inside[inside.size - 1] {
    inside = inside[1..inside.size - 1]
  }

  if inside == marked { return text }
  mark = marked[..1]
  if inside.contains("{mark} ") or inside.contains(" {mark}") { text } else { inside }
}

// The text before an address, less the "mailto:" that makes that a link.
fn without_mailto(text: Str) -> Str {
  is_link = text.last_bytes(link_prefix.size).bytes.equals_no_case_ascii(link_prefix)
  if is_link { text[..text.size - link_prefix.size] } else { text }
}

// What may surround a name or an address without belonging to it. That includes the invisible
// marks of direction in text that's copied from a page.
fn is_padding(c: Char) -> Bool {
  c.is_space()
    or c is '"' | '“' | '”' | '`' | '*' | ',' | ';' | ':'
    or c is '\u{200e}' | '\u{200f}' | '\u{202a}'..='\u{202e}' | '\u{2066}'..='\u{2069}'
}

// An address reaches from its "@" to one of these on each side.
fn borders_address(c: Char) -> Bool {
  is_padding(c) or is_opening_bracket(c) or is_closing_bracket(c)
}

// These are trimmed from a name's ends. An address keeps "'" and "-", which may be its own.
fn borders_name(c: Char) -> Bool { is_padding(c) or c is '\'' | '-' }

fn is_opening_bracket(c: Char) -> Bool { c is '<' | '(' | '[' | '＜' | '（' }

fn is_closing_bracket(c: Char) -> Bool { c is '>' | ')' | ']' | '＞' | '）' }
