// Finds a report's version, and decides whether it's stated or only a guess. All of that decision
// is here, and nothing that comes from guesses.stet is ever stated.
import ../rules/version { Version }
import ./fields { app_version_fields, platform_fields, prose, value_in, version_fields }
import ./forms { FormLine }
import ./guesses

const markdown = ascii_set("*_`# \t")

pub data Finding { number: Version, is_stated: Bool }

// How surely a version's line is about the app. One under "Browser:" may well be the browser's.
type Standing = of_app | plain | under_platform

// `finding` is what the line's answer says by itself, before it's weighed against the others.
data VersionLine { standing: Standing, finding: Finding? }

// The lines of the highest standing that give a version decide. It's stated if they agree, and one
// of them states it.
pub fn version_in(text: Str) -> Finding? {
  claim if result is some(found) and found.is_stated {
    any line in forms.joined_lines(text) { answers_with_just(line, found.number) }
  }

  all_lines = forms.joined_lines(text)
  lines = version_lines(all_lines)
  for standing in [Standing.of_app, :plain] {
    findings = lines.filter(line => line.standing == standing).filter_map(line => line.finding)
    first = findings.first()?.number else continue
    do_agree = findings.all(other => other.number.is_same_build(first))
    return Finding { number: first, is_stated: do_agree and findings.any(it => it.is_stated) }
  }

  Finding { number: try last_guess(lines, all_lines), is_stated: false }
}

// What's left is a number in a sentence, and then one under "Browser:" or the like.
fn last_guess(lines: [VersionLine], all_lines: [FormLine]) -> Version? {
  // After "Version: latest", a number in a sentence is likely to be some other release.
  if lines.all(line => line.standing == :under_platform) {
    joined = all_lines.map(line => line.text).join("\n")
    if guesses.in_sentences(prose(joined)) is some(number) { return number }
  }

  lines.filter_map(line => line.finding?.number).first()
}

fn version_lines(lines: [FormLine]) -> List<VersionLine> {
  claim every read in result {
    if read.finding is some(found) and found.is_stated {
      any line in lines { whole_answer_on(line) == found.number }
    }
  }

  var answered = List<VersionLine>()
  for line in lines {
    answer = value_in(line.text, version_fields) else continue
    if answer.is_empty() { continue }
    answered.push(VersionLine { standing: standing_of(line), finding: read_answer(answer) })
  }

  answered
}

fn standing_of(line: FormLine) -> Standing {
  if value_in(line.text, app_version_fields) is not none { return :of_app }
  if value_in(line.above, platform_fields) is not none { :under_platform } else { :plain }
}

// Any other word in an answer could be saying that the reporter doesn't have that version, so only
// a whole answer is stated.
fn read_answer(answer: Str) -> Finding? {
  claim if result is some(found) and found.is_stated { whole_answer(answer) == found.number }

  if whole_answer(answer) is some(number) {
    return Finding { number, is_stated: not could_be_date(number) }
  }

  Finding { number: try guesses.in_answer(answer), is_stated: false }
}

// The version that's all of an answer, but for Markdown, a build such as "(4512)" and a full stop.
pub fn whole_answer(answer: Str) -> Version? {
  sentence = answer.trim_chars(markdown).trim_suffix(".").trim_end_chars(markdown)
  (head, build) = sentence.cut('(')
  if build is some(rest) and not is_number(try rest.strip_suffix(")")) { return none }
  bare = head.trim_end_chars(markdown)
  number = try Version.parse(bare)
  if guesses.can_stand_alone(number) and not bare.ends_with(".") { number } else { none }
}

fn is_number(text: Str) -> Bool { not text.is_empty() and text.bytes.all(c => c.is_digit()) }

// A day and a month, in either order, and then a year, as in 07.01.2027.
fn could_be_date(number: Version) -> Bool { number.parts is [1..=31, 1..=31, 2000..=2099] }

// What the claims mean by a version's line that has this build as its whole answer.
pub spec fn answers_with_just(line: FormLine, stated: Version) -> Bool {
  whole_answer_on(line) is some(whole) and whole.is_same_build(stated)
}

spec fn whole_answer_on(line: FormLine) -> Version? {
  whole_answer(try value_in(line.text, version_fields))
}
