// Tells what a reporter wrote about the bug from the wording that came with their mail or form.
// It goes by one report alone. Wording that many reports share may well be one bug's, so how often
// a line appears on the board counts for nothing.
import ./fields { decoration, reporter_fields, value_in, version_fields, with_plain_spaces }
import ./hints
import ./links
import ./stock_phrases

const wrapping = ascii_set("*_#->[]'\".,:!? \t")
const digits = ascii_set("0123456789")

type Kind =
  | stock
  // A label that has a version, a browser or the like on the line below it.
  | over_particular
  // Holds the answer that's on the same line, which may be empty.
  | label(Str)
  | begins_signature
  | sentence(Str)

// `words` is what was written, with its pictures and web addresses blanked.
pub data Wording { written: Text, words: Text }

// The lines that describe the bug, each without its label or greeting.
pub fn description(text: Str) -> List<Wording> { own_wording(with_plain_spaces(text)) }

fn own_wording(text: Str) -> List<Wording> {
  lines = lines_of(text)
  label_styles = repeated_styles(lines.map(line => line.words[..]))
  worded = lines.filter(line => not line.words.is_blank())
  var kept = List<Wording>(), is_signature = false, is_particular = false, next = 0
  for line in lines {
    // A line of links may be a label's answer, and otherwise counts as an empty one.
    if line.words.is_blank() {
      is_particular = false
      continue
    }

    next += 1
    is_styled =
      label_styles.has(style_of(line.words)) and (not kept.is_empty() or is_asking(line.words))
    kind = kind_of(line.words, worded.get(next)?.words else "", is_styled)
    match kind {
      :stock | :over_particular => {}
      :begins_signature => is_signature = true
      :label(answer) => {
        is_signature = false
        if line.ending(answer) is some(part) { kept.push(part) }
      }
      :sentence(_) if is_signature or is_particular => {}
      :sentence(said) => if line.ending(said) is some(part) { kept.push(part) }
    }

    is_particular = kind is :over_particular
  }

  // A lone "Browser: clipper crashes" or "- [ ] It hangs" came with no mail or form.
  if worded is [only]
      and (value_in(only.words, stock_phrases.particulars) is not none or is_checkbox(only.words)) {
    return worded
  }

  kept
}

// Links are blanked before any line is cut, since a cut at the ":" of "https:" would hide one. A
// tag that's wrapped stays in one line.
fn lines_of(text: Str) -> List<Wording> {
  written = hints.outside_comments(text).join("\n")
  blanked = links.blanked_in(written)
  var lines = List<Wording>(), start = 0
  for piece in blanked.split_inclusive('\n') {
    words = piece.trim_suffix("\n").trim_suffix("\r")
    line = Wording { written: written[start..start + words.size], words }
    if not line.written.is_blank() and hints.before_example(words) is none { lines.push(line) }
    start += piece.size
  }

  lines
}

// The part that has these last words, or none if that says nothing. A link just before them was
// trimmed off as if it were a space, so it's put back.
fn Wording.ending(self, last_words: Str) -> Wording? {
  if last_words.is_blank() { return none }
  skipped = @words.trim_end().trim_suffix(last_words.trim_end())
  after_label = skipped.trim_end_chars(decoration).size
  start = min(@written.bytes.skip(after_label, decoration), skipped.size)
  part = Wording { written: @written[start..], words: @words[start..] }
  if links.are_all_of(part.written, part.words) { none } else { part }
}

// `is_styled` says that the line is marked up as this report's labels are.
fn kind_of(line: Str, next: Str, is_styled: Bool) -> Kind {
  (head, after_colon) = line.cut(':')
  (phrase, name) = (plain(line), plain(head))
  if is_boilerplate(line, phrase) { return :stock }
  if stock_phrases.legal_openings.any(it => phrase.starts_with(it)) { return :begins_signature }
  if reporter_fields.has(name) or version_fields.has(name) or stock_phrases.particulars.has(name) {
    return if after_colon is none { :over_particular } else { :stock }
  }

  if is_styled or stock_phrases.labels.has(name) { return :label(answer_in(after_colon else "")) }
  if stock_phrases.placeholders.any(it => phrase.starts_with(it)) {
    return :label(line.cut_text(". ").1 else "")
  }

  if plain(phrase.cut(' ').0) is "ps" | "p.s" { return :label(line) }
  if is_sign_off(line) {
    return if is_name(next) { :begins_signature } else { :stock }
  }

  said = without_greeting(line)
  if said.is_blank() { :stock } else { :sentence(said) }
}

// The form in which a line is looked up among the phrases.
pub fn plain(line: Str) -> Text {
  unnumbered = line.trim().trim_start_chars(digits)
  unnumbered.trim_chars(wrapping).lower_ascii().replace("behaviour", "behavior")
}

// Labels can be stacked, as in "Subject: Re: Fwd: It hangs".
fn answer_in(after_label: Str) -> Str {
  var answer = after_label.trim_start_chars(decoration)
  while value_in(answer, stock_phrases.labels) is some(rest) { answer = rest }
  answer
}

fn is_checkbox(line: Str) -> Bool { line.trim().first_bytes(5) is "- [ ]" | "- [x]" | "- [X]" }

fn is_boilerplate(line: Str, phrase: Str) -> Bool {
  is_tagline = stock_phrases.taglines.any(it => words_after(phrase, it) is some(0..=3))
  is_quote_header = phrase.starts_with("on ") and line.trim().ends_with(" wrote:")
  is_checkbox(line) or is_tagline or is_quote_header or stock_phrases.whole_lines.has(phrase)
}

// How many more words a phrase has, if it begins with these.
fn words_after(phrase: Str, opening: Str) -> Int? {
  rest = try phrase.strip_prefix(opening)
  if rest.is_empty() or rest.starts_with(" ") { rest.words().list().size } else { none }
}

// "Dear Fieldnote support team," needs its comma to be told from "Hello screen freezes".
fn without_greeting(line: Str) -> Str {
  (head, after_comma) = line.cut(',')
  (phrase, most) = (plain(head), if after_comma is none { 1 } else { 3 })
  is_greeting =
    stock_phrases.greetings.any(it => words_after(phrase, it) is some(more) and more <= most)
  if is_greeting { after_comma else "" } else { line }
}

fn is_sign_off(line: Str) -> Bool {
  (head, after_comma) = line.cut(',')
  line.trim() == "--" or (stock_phrases.sign_offs.has(plain(head)) and is_name(after_comma else ""))
}

// True of "Bo" and "Bo Berg, Acme Ltd", and not of a sentence that comes after a "Thanks!".
fn is_name(text: Str) -> Bool { text.words().all(word => word[0] is not 'a'..='z') }

// The marks of a heading or a bold label, such as "###" or "**". It's empty for any other line.
pub fn style_of(line: Str) -> Text {
  (head, after_colon) = line.trim().trim_prefix("- ").cut(':')
  marks = head.cut(' ').0
  if marks.bytes.all(c => c == '#') { return marks }
  inside = head.strip_prefix("**") else return ""
  if inside.trim_suffix("**").contains("**") { return "" }
  if answer_in(after_colon else "").is_empty() { "**" } else { "**:" }
}

// A form marks all of its labels alike, so one heading or bold line by itself isn't a label.
fn repeated_styles(lines: [Str]) -> Set<Text> {
  var seen = Set<Text>(), repeated = Set<Text>()
  for line in lines {
    style = style_of(line)
    if style.is_empty() { continue }
    if seen.has(style) { repeated.add(style) } else { seen.add(style) }
  }

  repeated
}

fn is_asking(heading: Str) -> Bool {
  name = plain(heading)
  heading.has('?')
    or heading.has(':')
    or not name.has(' ')
    or name.words().any(word => stock_phrases.asking_words.has(word))
}
