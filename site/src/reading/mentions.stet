// Finds the product's version in a report's sentences. A wrong guess could reopen a bug, and a
// missing one can't, so this gives up whenever there's doubt.
import ../rules/version { Version }
import ./errors

const punctuation = ascii_set("()[]\"'`*,.;:!?")
const cues: List<Text> = ["version", "release", "ver", "build", "app"]
const prepositions: List<Text> = ["on", "in", "running", "using", "since"]

const other_products: List<Text> = [
  "android", "browser", "chrome", "chromium", "debian", "driver", "edge", "electron", "fedora",
  "firefox", "ios", "ipados", "java", "kernel", "linux", "macos", "node", "opera", "os", "python",
  "safari", "ubuntu", "windows", "x",
]

const units: List<Text> = [
  "days", "gb", "hours", "kb", "mb", "minutes", "ms", "s", "sec", "seconds", "times",
]

// Returns the one version that these lines mention.
pub fn version_in(lines: [Str]) -> Version? {
  var found = List<Version>()
  for line in lines {
    // The numbers in an error message are usually a library's.
    prose = if errors.message_in(line) is some(message) {
      line.replace(message, " ")
    } else {
      "{line}"
    }

    words = prose.words().list().map(word => word.trim_chars(punctuation).lower_ascii())
    for at in 0..words.size {
      if mention_at(words, at) is some(mentioned) { found.push_unique(mentioned) }
    }
  }

  if found is [only] { only } else { none }
}

// Reads the value of a line such as "Version: Fieldnote 2.9 (Windows 10.0)".
pub fn version_in_field(value: Str) -> Version? {
  words = value.words().list().map(word => word.trim_chars(punctuation).lower_ascii())
  at = try words.find_where(word => Version.parse(word) is not none)
  if is_another_products(words, at) { none } else { Version.parse(words[at]) }
}

fn mention_at(words: [Text], at: Int) -> Version? {
  number = try Version.parse(words[at])
  has_unit = units.has(word_at(words, at + 1)) or units.has(number.label) or number.label == "x"
  if number.parts.size < 2 or has_unit or is_another_products(words, at) { return none }

  before = word_at(words, at - 1)
  if words[at].starts_with("v") or cues.has(before) { return number }

  // Four parts may be an address, and a large part may be a year.
  is_plain = number.parts.size <= 3 and number.parts.all(part => part < 1000)
  verb = word_at(words, at - 2)
  is_update = before == "to" and (verb.starts_with("updat") or verb.starts_with("upgrad"))
  if is_plain and (is_update or prepositions.has(before)) { number } else { none }
}

// True of the numbers in "iOS 17.2" and "Chrome version 120.0".
fn is_another_products(words: [Text], at: Int) -> Bool {
  owner = if cues.has(word_at(words, at - 1)) { at - 2 } else { at - 1 }
  other_products.has(word_at(words, owner))
}

fn word_at(words: [Text], at: Int) -> Text { words.get(at) else "" }
