import unicode
import ../rules/board { Board }
import ../sample { sample_board }
import ../wording
import ./fields { decoration }
import ./helpers { LineKind, Lines, Number, Question, text_of, version_read }
import ./pasted { read_report }

test version_read {
  "Browser: Firefox\nVersion: 121.0\nApp version: 2.9.1" => "stated 2.9.1"
  "Version: 3.0\nOS: iOS\nApp version: 2.9.1"            => "stated 2.9.1"
  "Version: 2.9.1\nDevice: iPhone\nVersion: 17.2"        => "stated 2.9.1"
  "App version: latest\nRelease: 2.9.1"                  => "stated 2.9.1"
  "Browser: Firefox\n\nVersion: 2.9.1"                   => "stated 2.9.1"
  "Version: 2.10\nRelease: v2.10.0\nIt began in 2.8"     => "stated 2.10"
  "Version: 2.10\nRelease: 2.10 beta"                    => "guessed 2.10"
  "Version: 2.10.1\nVersion: 2.9.1"                      => "guessed 2.10.1"
  "Version: 2.8\nApp version: 2.10\nApp version: 2.9"    => "guessed 2.10"
  "- OS: macOS\n- Browser: chrome\n- Version: 120"       => "guessed 120"
  "Browser: chrome\nVersion: 120\nI'm on 2.9.1"          => "guessed 2.9.1"
  "Version:\nI'm on 2.9.1"                               => "guessed 2.9.1"
  "Version: latest\nIt began in 2.8"                     => "none"
  "Version: _[e.g. 3.0]_"                                => "none"
  "Version: [e.g. iOS 8.1] Android 2.9.1"                => "guessed 2.9.1"
  "Version: 2.11 beta"                                   => "guessed 2.11-beta"
  "Version: 2.10.1?"                                     => "guessed 2.10.1"
  "Version: 2.11-beta..."                                => "guessed 2.11-beta"
  "Version: 2.10.1 (2.9.4)"                              => "guessed 2.10.1"
  "Version: _07.01.2027_"                                => "guessed 7.1.2027"
  "Version: Fieldnote 2.10.1\nRelease: 2.10.1"           => "stated 2.10.1"
  "App version: Fieldnote 2.10.1\nVersion: 2.10.1"       => "guessed 2.10.1"
}

test "a label takes only its own answer, and hides nothing else" {
  (text, expected) = each(
    ("### Version\n<!-- e.g. 3.0 -->\n\n**2.9.1**", "stated 2.9.1"),
    ("### Version\n\nolder than 2.10", "guessed 2.10"),
    ("### Which version are you using?\n\n2.9.1", "guessed 2.9.1"),
    ("### Environment\n\nVersion: 2.9.1", "stated 2.9.1"),
    ("### Environment\nBrowser: Chrome\n\n### Version\n120.0", "guessed 120.0"),
    ("### Browser\n\nVersion: 120.0", "guessed 120.0"),
    ("### Browser\nChrome\nVersion: 120.0", "guessed 120.0"),
    ("### OS\nmacOS\n### Version\nv14.2\n### Details\nI'm on 2.9.1", "guessed 2.9.1"),
    ("### Platform\nmacOS\n### Version\n14.2", "stated 14.2"),
    ("## TypeError at export\n\nI'm on 2.9.1", "guessed 2.9.1"),
    ("**Version:**\nDevice: iPhone 17.2", "none"),
    ("**Version**\n**Device** iPhone 17.2", "none"),
    ("### Version\n- [ ] 3.0\n- [ ] 2.9", "none"),
    ("It hangs\n### Version\n", "none"),
  )
  expect version_read(text) == expected
}

// The rule for a stated version, worked out from the kinds of the lines and not from their text.
fn states_newer(lines: [LineKind]) -> Bool {
  var of_app = List<Number>(), others = List<Number>(), above = LineKind.blank
  for line in lines {
    match line {
      :app(number) if number != :unreadable => of_app.push(number)
      :plain(number) | :release(number) if number != :unreadable => {
        if above is not (:browser | :os | :device) { others.push(number) }
      }
      else => {}
    }

    above = line
  }

  deciding = if of_app.is_empty() { others } else { of_app }
  deciding.has(:newer) and not deciding.has(:older)
}

test "a report reopens a bug, or gets a fix refused, just when it states a newer version" (
  lines: Lines,
) {
  fix = Version.parse("2.10")
  var bugs = Board()
  (known, fresh) = (bugs.add(read_report("A bug"), ""), bugs.add(read_report(text_of(lines)), ""))
  bugs.move(known, :fixed, fix: fix)

  var merged = copy bugs
  merged.merge(fresh, known)
  if states_newer(lines) {
    expect merged.card(known)?.stage() == :confirmed
    expect bugs.move(fresh, :fixed, fix: fix) fails board.Refusal.seen_since(_)
  } else {
    expect merged.card(known)?.stage() == :fixed
    expect bugs.move(fresh, :fixed, fix: fix) succeeds
  }
}

// A report's version, and what becomes of #4, which is fixed in 2.10.0, when the two are merged.
fn merged_with_4(lines: Str) -> Text {
  report = read_report("From: kim@example.com\n{lines}\nNotes double up")
  var sample = sample_board()
  sample.merge(sample.add(report, ""), 4)
  bug = sample.card(4) else panic("#4 keeps its number")
  "{wording.seen_in(report)}: {bug.stage().label}{if bug.may_be_back() { ", may be back" } else { "" }}"
}

test merged_with_4 {
  "Version: 2.10.1"        => "2.10.1: Confirmed"
  "Version: v2.10.1."      => "2.10.1: Confirmed"
  "Version: **2.10.1**"    => "2.10.1: Confirmed"
  "Version: _2.10.1_"      => "2.10.1: Confirmed"
  "Version: 2.10.1 (4512)" => "2.10.1: Confirmed"
  "Version: 2.10.0+4512"   => "2.10.0+4512: Confirmed"
  "Version: 07.01.2027"    => "7.1.2027 (guess): Fixed, may be back"
  "Version: latest"        => "no version: Fixed"
  "Version: Android 14"    => "no version: Fixed"
}

test "a returning bug is marked though its version has a platform or a name in front" {
  line = each(
    "App version: Android 2.10.1",
    "App version: iOS 2.10.1",
    "Version: Windows app 2.10.1",
    "Version: Ver.2.10.1",
    "Version: Fieldnote-2.10.1",
  )
  expect merged_with_4(line) == "2.10.1 (guess): Fixed, may be back"
}

test "the app's line outranks a plain one though it has a platform in front" {
  expect merged_with_4("App version: Android 2.9.1\nVersion: 14") == "2.9.1 (guess): Fixed"
}

test "an answer may say more than the number" {
  expect read_answer("Fieldnote 2.9 (Windows 10.0)")?.number == Version.parse("2.9")
  expect read_answer("3")?.number == Version.parse("3")
  expect read_answer("Android 14") is none and read_answer("the latest") is none
}

test "a build's number or a date doesn't pass for a very new version" {
  expect read_answer(each("latest (build 4512)", "as of 2026-01-05", "64-bit")) is none
}

test "an answer's first dotted number is the last resort, and keeps its label" {
  (value, expected) = each(
    ("Android 14.2, Fieldnote 2.9", "2.9"),
    ("Android 14.2, Fieldnote-2.9", "14.2"),
    ("iOS 2.10.0 Beta 3", "2.10.0-beta"),
    ("Fieldnote-2.10.0-rc1.", "2.10.0-rc1"),
    ("Fieldnote_2.10.0+4512_x64", "2.10.0+4512"),
    ("win32-2.10.1.dmg", "2.10.1"),
    ("1...2.9", "2.9"),
  )
  expect read_answer(value)?.number == Version.parse(expected)
}

// The ways to answer "Version:". `build` is what the reporter has, if the answer tells.
table Answer  | words: Str                | build: Str  | is_clear: Bool {
  bare        | "2.9.1"                   | "2.9.1"     | true
  with_build  | "v2.9.1(451)"             | "2.9.1"     | true
  beta        | "2.10 Beta 3"             | "2.10-beta" | true
  named       | "Fieldnote for Mac 2.9.1" | "2.9.1"     | true
  latest      | "the latest (2.9.1)"      | "2.9.1"     | true
  joined      | "Fieldnote-2.9.1"         | "2.9.1"     | false
  beta_first  | "Beta 2.10"               | "2.10-beta" | false
  beta_apart  | "2.10 - public beta"      | "2.10-beta" | false
  numbered    | "2.10+4512"               | "2.10+4512" | true
  beta_number | "Beta 2.10+4512"          | ""          | false
  pre_release | "2.10 pre-release"        | ""          | false
  series      | "2.9.x"                   | ""          | false
  older       | "older than 2.10"         | ""          | false
  less        | "< 2.10"                  | ""          | false
  not_yet     | "not 2.10 yet"            | ""          | false
  not_updated | "haven't got 2.10"        | ""          | false
  example     | "(e.g. 2.10)"             | ""          | false
  date        | "from 12.03.2026"         | ""          | false
  system      | "macOS Sonoma 14.2"       | ""          | false
}

test "a version's line states the reporter's own build or nothing, whatever else is on it" {
  answer = each(Answer.all)
  aside = each("Chrome 120.0", "iPhone 17.2", "macOS Sonoma 14.2", "bought 12.03.2026")
  joint = each(", ", ",", "/", " / ", "; ", " on ", " (")
  own = Version.parse(answer.build)
  for value in ["{answer.words}", answer.words + joint + aside, aside + joint + answer.words] {
    report = read_report("Version: {value}")
    is_whole = answer is :bare | :with_build | :numbered and value == answer.words
    expect report.stated == if is_whole { own } else { none }
    if answer.is_clear and value == answer.words { expect report.version() == own }
    if answer is :bare | :with_build | :beta and value.starts_with(answer.words) {
      expect report.version() == own
    }
  }
}

// The ways to write a version's line, with X for its answer.
table Asked | shape: Str {
  app       | "App version: X"
  listed    | "- **Version:** X \r"
  release   | "__Release__:X"
  closed    | "## Version: X ##"
  under     | "### App version\n\nX"
}

// The ways to write a version with nothing else, with X for the version.
table Dress    | shape: Str {
  bare         | "X"
  with_v       | "vX."
  bold         | "**X**"
  bold_stop    | "**X.**"
  italic       | "_X_."
  code         | "`X`"
  built        | "X (4512)"
  built_closer | "__X__(4512)."
  bold_built   | "**X (4512)**"
}

table Build | name: Str {
  short     | "2.10"
  long      | "2.10.0.1"
  numbered  | "2.10.1+4512"
  early     | "3.0-rc1"
}

// The ways to put a word, W, beside an answer.
table Beside | shape: Str {
  before     | "W X"
  after      | "X W"
  after_mark | "X, W"
  bracketed  | "X (W)"
  in_build   | "X (W 4512)"
  around     | "W: X - W"
}

test "a line states its version just when that's all that it says, whatever the other word is" (
  asked: Asked,
  dress: Dress,
  build: Build,
  beside: Beside,
  drawn: Text,
) {
  answer = dress.shape.replace("X", build.name)
  expect version_read(asked.shape.replace("X", answer)) == "stated {build.name}"

  letters = unicode.split_where(drawn, c => not unicode.is_letter(c)).join("")
  word = if letters.is_empty() { "won't" } else { letters }
  wordy = beside.shape.replace("X", answer).replace("W", word)
  expect read_report(asked.shape.replace("X", wordy)).stated is none
}

// What may stand before a number, and what may stand after it.
type Leads = List<Lead> where it.size <= 3

table Lead  | text: Str {
  platform  | "Android "
  system    | "macOS version "
  undotted  | "Windows 11, "
  joined    | "Fieldnote-"
  shortened | "Ver."
  letters   | "app"
  sign      | "~"
  ticked    | "[x] "
  japanese  | "バージョン"
}

table Trail | text: Str {
  nothing   | ""
  series    | ".x"
  file      | "_setup.exe"
  japanese  | "です"
  system    | " on iOS 17.2"
  example   | " [e.g. 3.0]"
}

test "an answer with a dotted number always gives a version, whatever is around it" (
  asked: Asked,
  leads: Leads,
  parts: (u8, u8),
  trail: Trail,
) {
  (lead, number) = (leads.map(it => it.text).join(""), "{parts.0}.{parts.1}")
  line = asked.shape.trim_suffix(" ##").replace("X", "{lead}{number}{trail.text}")
  is_whole = leads.is_empty() and trail is :nothing | :example
  expect version_read(line) == "{if is_whole { "stated" } else { "guessed" }} {number}"
}

table Markup      | opening: Str | closing: Str {
  heading         | "### "       | ""
  closed_heading  | "## "        | " ##"
  bold            | "**"         | "**"
  bold_with_colon | "**"         | ":**"
  bold_item       | "- **"       | "**:"
  underscored     | "__"         | "__"
}

type Filling = given | given_at_length | left_out | no_response
type Sections = List<(Question, Markup, Filling, Bool)> where it.size <= 5

test "a form gives the same version with its answers under its labels as beside them" (
  sections: Sections,
) {
  var beside = "It's stuck\n", under = "It's stuck\n"
  for (question, markup, filling, is_spaced) in sections {
    name = question.label.trim_chars(decoration).trim_suffix(":")
    gap = if is_spaced { "\r\n \r\n" } else { "\n" }
    answer = if filling is :given | :given_at_length { question.answer } else { "" }
    beside.add("{name}: {answer}\n")
    under.add("{markup.opening}{name}{markup.closing}{gap}")
    under.add(match filling {
      :given => "{answer}{gap}"
      :given_at_length => "{answer}\nand so on{gap}"
      :left_out => ""
      :no_response => "_No response_{gap}"
    })
  }

  expect version_read(under) == version_read(beside)
}
