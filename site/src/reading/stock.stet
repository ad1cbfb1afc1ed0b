// Tells what a reporter wrote about the bug from the wording that came with their mail or form.
// It goes by one report alone. Wording that many reports share may well be one bug's, so how often
// a line appears on the board counts for nothing.
import ./fields { decoration, reporter_fields, value_in, version_fields, with_plain_spaces }
import ./hints
import ./links
import ./stock_phrases

const wrapping = ascii_set("*_#->[]'\".,:!? \t")
const digits = ascii_set("0123456789")

type Kind =
  | stock
  // A label that has a version, a browser or the like on the line below it.
  | over_particular
  // Holds the answer that's on the same line, which may be empty.
  | label(Str)
  | begins_signature
  | sentence(Str)

// A sentence describes the bug only if it stands in the description.
type Section = in_description | under_particular | in_signature

table section_below(section: Section, kind: Kind) -> Section {
  _             | :label(_)         => :in_description
  _             | :begins_signature => :in_signature
  :in_signature | _                 => :in_signature
  _             | :over_particular  => :under_particular
  _             | _                 => :in_description
}

// How a heading or a bold label is marked up, as in "### Steps", "**Steps**" and "**Steps:** many".
pub type Style = heading(level: Int) | bold | bold_with_answer

// `words` is what was written, with its pictures and web addresses blanked.
pub data Wording { written: Text, words: Text }

// The lines that describe the bug, each without its label or greeting.
pub fn description(text: Str) -> List<Wording> { own_wording(with_plain_spaces(text)) }

fn own_wording(text: Str) -> List<Wording> {
  lines = wordings_in(text)
  if lines.filter(line => line.has_words()) is [only] and only_resembles_a_form(only.words) {
    return [only]
  }

  label_styles = repeated_styles(lines)
  var kept = List<Wording>(), section = Section.in_description
  for at, line in lines {
    // Until something has been kept, a heading that asks nothing is the report's title.
    is_styled = style_of(line.words) is some(style)
      and label_styles.has(style)
      and (not kept.is_empty() or is_asking(line.words))
    kind = kind_of(line, lines[at + 1..], is_styled)
    said = match kind {
      :label(answer) => answer
      :sentence(words) if section == :in_description => words
      else => ""
    }

    if line.ending(said) is some(part) { kept.push(part) }
    section = section_below(section, kind)
  }

  kept
}

// If "Browser: clipper crashes" or "- [ ] It hangs" is all of a report, it came with no form.
fn only_resembles_a_form(lone_line: Str) -> Bool {
  value_in(lone_line, stock_phrases.particulars) is not none or is_checkbox(lone_line)
}

// It's false of a line that has only pictures and web addresses.
fn Wording.has_words(self) -> Bool { not @words.is_blank() }

// Links are blanked before any line is cut, since a cut at the ":" of "https:" would hide one. A
// tag that's wrapped stays in one line.
fn wordings_in(text: Str) -> List<Wording> {
  written = hints.outside_comments(text).join("\n")
  blanked = links.blanked_in(written)
  var lines = List<Wording>(), start = 0
  for piece in blanked.split_inclusive('\n') {
    words = piece.trim_suffix("\n").trim_suffix("\r")
    line = Wording { written: written[start..start + words.size], words }
    if not line.written.is_blank() and hints.before_closing_example(words) is none {
      lines.push(line)
    }

    start += piece.size
  }

  lines
}

// The part that has these last words, or none if that says nothing. A link just before them was
// trimmed off as if it were a space, so it's put back.
fn Wording.ending(self, last_words: Str) -> Wording? {
  if last_words.is_blank() { return none }
  skipped = @words.trim_end().trim_suffix(last_words.trim_end())
  after_label = skipped.trim_end_chars(decoration).size
  start = min(@written.bytes.skip(after_label, decoration), skipped.size)
  part = Wording { written: @written[start..], words: @words[start..] }
  if links.are_all_of(part.written, part.words) { none } else { part }
}

// `is_styled` says that the line is marked up as this report's labels are.
fn kind_of(wording: Wording, below: [Wording], is_styled: Bool) -> Kind {
  // A line of links says nothing, though it may be all that a particular's label got for an answer.
  if not wording.has_words() { return :stock }

  line = wording.words
  (head, after_colon) = line.cut(':')
  (phrase, name) = (plain(line), plain(head))
  if is_boilerplate(line, phrase) { return :stock }
  if stock_phrases.legal_openings.any(it => phrase.starts_with(it)) { return :begins_signature }
  if reporter_fields.has(name) or version_fields.has(name) or stock_phrases.particulars.has(name) {
    return if after_colon is none { :over_particular } else { :stock }
  }

  if is_styled or stock_phrases.labels.has(name) { return :label(answer_in(after_colon else "")) }
  if stock_phrases.placeholders.any(it => phrase.starts_with(it)) {
    return :label(line.cut_text(". ").1 else "")
  }

  if plain(phrase.cut(' ').0) is "ps" | "p.s" { return :label(line) }
  if is_sign_off(line) {
    next = below.first_where(it => it.has_words())?.words else ""
    return if is_name(next) { :begins_signature } else { :stock }
  }

  said = without_greeting(line)
  if said.is_blank() { :stock } else { :sentence(said) }
}

// The form in which a line is looked up among the phrases.
pub fn plain(line: Str) -> Text {
  unnumbered = line.trim().trim_start_chars(digits)
  unnumbered.trim_chars(wrapping).lower_ascii().replace("behaviour", "behavior")
}

// Labels can be stacked, as in "Subject: Re: Fwd: It hangs".
fn answer_in(after_label: Str) -> Str {
  var answer = after_label.trim_start_chars(decoration)
  while value_in(answer, stock_phrases.labels) is some(rest) { answer = rest }
  answer
}

fn is_checkbox(line: Str) -> Bool { line.trim().first_bytes(5) is "- [ ]" | "- [x]" | "- [X]" }

fn is_boilerplate(line: Str, phrase: Str) -> Bool {
  is_tagline = stock_phrases.taglines.any(it => words_after(phrase, it) is some(0..=3))
  is_checkbox(line)
    or is_tagline
    or is_attribution(line, phrase)
    or stock_phrases.whole_lines.has(phrase)
}

// "On … wrote:", with or without a time. quoted.stet needs the time, since it hides the lines below
// too. This only keeps the one line out of titles and suggestions, so a mistake costs little.
fn is_attribution(line: Str, phrase: Str) -> Bool {
  phrase.starts_with("on ") and line.trim().ends_with(" wrote:")
}

// How many more words a phrase has, if it begins with these.
fn words_after(phrase: Str, opening: Str) -> Int? {
  rest = try phrase.strip_prefix(opening)
  if rest.is_empty() or rest.starts_with(" ") { rest.words().list().size } else { none }
}

// "Dear Fieldnote support team," needs its comma to be told from "Hello screen freezes".
fn without_greeting(line: Str) -> Str {
  (head, after_comma) = line.cut(',')
  (phrase, most) = (plain(head), if after_comma is none { 1 } else { 3 })
  is_greeting =
    stock_phrases.greetings.any(it => words_after(phrase, it) is some(more) and more <= most)
  if is_greeting { after_comma else "" } else { line }
}

fn is_sign_off(line: Str) -> Bool {
  (head, after_comma) = line.cut(',')
  line.trim() == "--" or (stock_phrases.sign_offs.has(plain(head)) and is_name(after_comma else ""))
}

// True of "Bo" and "Bo Berg, Acme Ltd", and not of a sentence that comes after a "Thanks!".
fn is_name(text: Str) -> Bool { text.words().all(word => word[0] is not 'a'..='z') }

// Returns none unless the line is a heading or a bold label.
pub fn style_of(line: Str) -> Style? {
  (head, after_colon) = line.trim().trim_prefix("- ").cut(':')
  marks = head.cut(' ').0
  if not marks.is_empty() and marks.bytes.all(c => c == '#') { return Style.heading(marks.size) }
  inside = try head.strip_prefix("**")
  if inside.trim_suffix("**").contains("**") { return none }
  if answer_in(after_colon else "").is_empty() { Style.bold } else { Style.bold_with_answer }
}

// A form marks all of its labels alike, so one heading or bold line by itself isn't a label.
fn repeated_styles(lines: [Wording]) -> Set<Style> {
  var seen = Set<Style>(), repeated = Set<Style>()
  for line in lines {
    style = style_of(line.words) else continue
    if seen.has(style) { repeated.add(style) } else { seen.add(style) }
  }

  repeated
}

fn is_asking(heading: Str) -> Bool {
  name = plain(heading)
  heading.has('?')
    or heading.has(':')
    or not name.has(' ')
    or name.words().any(word => stock_phrases.asking_words.has(word))
}
