// Guesses the app's version from among other words: a report's sentences, or a version's answer.
import unicode
import ../rules/version { Version, early_builds }
import ./errors
import ./hints

const punctuation = ascii_set("()[]\"'`*,.;:!?")
const digits_and_dots = ascii_set("0123456789.")
const not_in_a_number = ascii_set_where(c => c is not ('0'..='9' | '.'))
const separators = ascii_set("(),;/")
const signs_of_health: List<Text> = ["fixed", "worked", "works", "fine"]
const cues: List<Text> = ["version", "release", "ver", "build", "app"]
const prepositions: List<Text> = ["on", "in", "running", "using", "since"]

// The labels that count even as a word of their own, as in "2.10 beta". Apart from its number,
// "pre" may just mean "before", so it and "prerelease" have to be joined on. The guess for "2.10
// pre" is then the finished 2.10, which at worst asks someone to confirm it.
const loose_labels: List<Text> = early_builds.filter(word => word is not ("pre" | "prerelease"))

const other_products: List<Text> = [
  "android", "browser", "chrome", "chromium", "debian", "driver", "edge", "electron", "fedora",
  "firefox", "ios", "ipados", "java", "kernel", "linux", "macos", "node", "opera", "os", "python",
  "safari", "ubuntu", "windows", "x",
]

const units: List<Text> = [
  "days", "gb", "hours", "kb", "mb", "minutes", "ms", "s", "sec", "seconds", "times",
]

// Returns the one version that these lines mention. Someone has to check each guess that matters,
// so this gives up whenever there's doubt.
pub fn in_sentences(lines: [Str]) -> Version? {
  var found = List<Version>()
  for line in lines {
    // The numbers in an error message are usually a library's.
    prose = if errors.message_in(line) is some(message) {
      line.replace(message, " ")
    } else {
      "{line}"
    }

    words = words_of(prose)
    for at in 0..words.size {
      if mention_at(words, at) is some(mentioned) { found.push_unique(mentioned) }
    }
  }

  if found is [only] { only } else { none }
}

fn mention_at(words: [Text], at: Int) -> Version? {
  number = try number_at(words, at)
  has_unit = units.has(word_at(words, at + 1)) or units.has(number.label) or number.label == "x"
  if not is_dotted(number) or has_unit or is_another_products(words, at) { return none }

  // "It's fixed in version 2.10" doesn't say where the bug was seen.
  if words[max(at - 3, 0)..at].any(word => signs_of_health.has(word)) { return none }

  before = word_at(words, at - 1)
  if words[at].starts_with("v") or cues.has(before) { return number }

  // Four parts may be an address, and a large part may be a year.
  is_plain = number.parts.size <= 3 and number.parts.all(part => part < 1000)
  verb = word_at(words, at - 2)
  is_update = before == "to" and (verb.starts_with("updat") or verb.starts_with("upgrad"))
  if is_plain and (is_update or prepositions.has(before)) { number } else { none }
}

// An answer such as "Fieldnote 2.9 (Windows 10.0)" is known to be about a version, so this tries
// harder. It looks at the answer's words, and only then inside them.
pub fn in_answer(answer: Str) -> Version? {
  words = answer.split_in(separators).flat_map(part => words_of(part))
  word_of_its_own(words) else first_dotted(fragments_of(answer))
}

// The first word that's a version, and doesn't follow another product's name.
fn word_of_its_own(words: [Text]) -> Version? {
  for at in 0..words.size {
    number = number_at(words, at) else continue

    // Among other words, a number without a dot is likelier to be a build or a date.
    is_version = if words.size == 1 { can_stand_alone(number) } else { is_dotted(number) }
    if is_version and not is_another_products(words, at) { return number }
  }

  none
}

// Cuts finer than into words, at whatever can't be in a version, as in "~2.10" or "2.10_setup".
fn fragments_of(answer: Str) -> List<Text> {
  lowered = hints.without_any_example(answer).lower_ascii()
  unicode
    .split_where(lowered, c => c is not ('a'..='z' | '0'..='9' | '.' | '-' | '+'))
    .flat_map(fragment => words_of(fragment.replace("..", " ")))
}

// Finds one even in "Android 2.10", "Fieldnote-2.10-beta" or "2.10.x", with any label that it has.
fn first_dotted(fragments: [Text]) -> Version? {
  for at, fragment in fragments {
    for run in fragment.split_in(not_in_a_number) {
      digits = run.trim_chars(punctuation)
      number = Version.parse(digits) else continue
      if not is_dotted(number) { continue }
      labeled = "{digits}{fragment.cut_text(digits).1 else ""}"
      return number_at([labeled, word_at(fragments, at + 1)], 0) else number
    }
  }

  none
}

fn is_dotted(number: Version) -> Bool { number.parts.size > 1 }

// "14" can be a version by itself. "2026-01-05" and "64-bit" only have the shape of a number and
// its label.
pub fn can_stand_alone(number: Version) -> Bool { is_dotted(number) or number.label.is_empty() }

fn words_of(text: Str) -> List<Text> {
  text.words().list().map(word => word.trim_chars(punctuation).lower_ascii())
}

// "2.10 beta" mustn't pass for the finished 2.10.
fn number_at(words: [Text], at: Int) -> Version? {
  number = try Version.parse(word_at(words, at))
  next = word_at(words, at + 1)
  if not loose_labels.has(next.trim_end_chars(digits_and_dots)) { return number }
  Version { ..number, label: "{number.label}-{next}" }
}

// True of the numbers in "iOS 17.2" and "Chrome version 120.0".
fn is_another_products(words: [Text], at: Int) -> Bool {
  owner = if cues.has(word_at(words, at - 1)) { at - 2 } else { at - 1 }
  other_products.has(word_at(words, owner))
}

fn word_at(words: [Text], at: Int) -> Text { words.get(at) else "" }
