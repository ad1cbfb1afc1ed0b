// Finds the product's version in a report's sentences, or in the answer on a version's line.
import unicode
import ../rules/version { Version, early_builds }
import ./errors
import ./hints

const punctuation = ascii_set("()[]\"'`*,.;:!?")
const digits_and_dots = ascii_set("0123456789.")
const not_in_a_number = ascii_set_where(c => c is not ('0'..='9' | '.'))
const markdown = ascii_set("*_`# \t")
const separators = ascii_set("(),;/")
const signs_of_health: List<Text> = ["fixed", "worked", "works", "fine"]
const cues: List<Text> = ["version", "release", "ver", "build", "app"]
const prepositions: List<Text> = ["on", "in", "running", "using", "since"]

const other_products: List<Text> = [
  "android", "browser", "chrome", "chromium", "debian", "driver", "edge", "electron", "fedora",
  "firefox", "ios", "ipados", "java", "kernel", "linux", "macos", "node", "opera", "os", "python",
  "safari", "ubuntu", "windows", "x",
]

const units: List<Text> = [
  "days", "gb", "hours", "kb", "mb", "minutes", "ms", "s", "sec", "seconds", "times",
]

// Returns the one version that these lines mention. Someone has to check each guess that matters,
// so this gives up whenever there's doubt.
pub fn version_in(lines: [Str]) -> Version? {
  var found = List<Version>()
  for line in lines {
    // The numbers in an error message are usually a library's.
    prose = if errors.message_in(line) is some(message) {
      line.replace(message, " ")
    } else {
      "{line}"
    }

    words = words_of(prose)
    for at in 0..words.size {
      if mention_at(words, at) is some(mentioned) { found.push_unique(mentioned) }
    }
  }

  if found is [only] { only } else { none }
}

pub data Answer { number: Version, is_in_doubt: Bool }

// Reads the value of a line such as "Version: Fieldnote 2.9 (Windows 10.0)". Any other word could
// be saying that the reporter doesn't have that version, so it's in doubt unless it stands alone.
pub fn version_in_field(value: Str) -> Answer? {
  claim if result is some(answer) and not answer.is_in_doubt {
    lone_version(value) == answer.number
  }

  if lone_version(value) is some(number) {
    return Answer { number, is_in_doubt: number.parts is [1..=31, 1..=31, 2000..=2099] }
  }

  number = likeliest_in(value) else try first_dotted_in(value)
  Answer { number, is_in_doubt: true }
}

// The version that's all of an answer, but for Markdown, a build such as "(4512)" and a full stop.
pub fn lone_version(answer: Str) -> Version? {
  sentence = answer.trim_chars(markdown).trim_suffix(".").trim_end_chars(markdown)
  (head, build) = sentence.cut('(')
  if build is some(rest) and not is_number(try rest.strip_suffix(")")) { return none }
  bare = head.trim_end_chars(markdown)
  number = try Version.parse(bare)

  // "2026-01-05" and "64-bit" have the shape of a number and its label.
  is_version = number.parts.size > 1 or number.label.is_empty()
  if is_version and not bare.ends_with(".") { number } else { none }
}

fn is_number(text: Str) -> Bool { not text.is_empty() and text.bytes.all(c => c.is_digit()) }

fn likeliest_in(answer: Str) -> Version? {
  words = answer.split_in(separators).flat_map(part => words_of(part))
  for at in 0..words.size {
    number = number_at(words, at) else continue

    // Among other words, a number without a dot is likelier to be a build or a date.
    is_version = number.parts.size > 1 or (words.size == 1 and number.label.is_empty())
    if is_version and not is_another_products(words, at) { return number }
  }

  none
}

// Finds one even in "Android 2.10", "Fieldnote-2.10-beta" or "2.10.x", with any label that it has.
fn first_dotted_in(answer: Str) -> Version? {
  lowered = hints.outside_examples(answer).lower_ascii()
  words = unicode
    .split_where(lowered, c => c is not ('a'..='z' | '0'..='9' | '.' | '-' | '+'))
    .flat_map(word => words_of(word.replace("..", " ")))

  for at, word in words {
    for run in word.split_in(not_in_a_number) {
      digits = run.trim_chars(punctuation)
      number = Version.parse(digits) else continue
      if number.parts.size < 2 { continue }
      labeled = "{digits}{word.cut_text(digits).1 else ""}"
      return number_at([labeled, word_at(words, at + 1)], 0) else number
    }
  }

  none
}

fn words_of(text: Str) -> List<Text> {
  text.words().list().map(word => word.trim_chars(punctuation).lower_ascii())
}

// "2.10 beta" mustn't pass for the finished 2.10.
fn number_at(words: [Text], at: Int) -> Version? {
  number = try Version.parse(word_at(words, at))
  next = word_at(words, at + 1)
  if not early_builds.has(next.trim_end_chars(digits_and_dots)) { return number }
  Version { ..number, label: "{number.label}-{next}" }
}

fn mention_at(words: [Text], at: Int) -> Version? {
  number = try number_at(words, at)
  has_unit = units.has(word_at(words, at + 1)) or units.has(number.label) or number.label == "x"
  if number.parts.size < 2 or has_unit or is_another_products(words, at) { return none }

  // "It's fixed in version 2.10" doesn't say where the bug was seen.
  if words[max(at - 3, 0)..at].any(word => signs_of_health.has(word)) { return none }

  before = word_at(words, at - 1)
  if words[at].starts_with("v") or cues.has(before) { return number }

  // Four parts may be an address, and a large part may be a year.
  is_plain = number.parts.size <= 3 and number.parts.all(part => part < 1000)
  verb = word_at(words, at - 2)
  is_update = before == "to" and (verb.starts_with("updat") or verb.starts_with("upgrad"))
  if is_plain and (is_update or prepositions.has(before)) { number } else { none }
}

// True of the numbers in "iOS 17.2" and "Chrome version 120.0".
fn is_another_products(words: [Text], at: Int) -> Bool {
  owner = if cues.has(word_at(words, at - 1)) { at - 2 } else { at - 1 }
  other_products.has(word_at(words, owner))
}

fn word_at(words: [Text], at: Int) -> Text { words.get(at) else "" }
