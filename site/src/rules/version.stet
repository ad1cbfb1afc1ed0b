// Version numbers, and their order.
import json { Json }

const digits_and_dots = ascii_set("0123456789.")
const label_bytes = ascii_set_where(c => c is 'a'..='z' | '0'..='9' | '.' | '-' | '+')
const letters = ascii_set_where(c => c is 'a'..='z')

// A label that begins with one of these words is an early build's.
pub const early_builds: List<Text> = [
  "alpha", "beta", "rc", "pre", "prerelease", "preview", "nightly", "canary", "dev",
]

pub type Part = Int where it >= 0

// In "2.10.0-beta", the parts are 2, 10 and 0, and the label is "-beta".
pub data Version { parts: List<Part>, label: Text = "" }
pub Version is Json

// Reads a whole text such as "2.10", "v2.10.1" or "3.0-rc1".
pub fn Version.parse(text: Str) -> Version? {
  lowered = text.trim().lower_ascii()
  bare = lowered.trim_prefix("v")
  end = bare.bytes.skip(0, digits_and_dots)
  label = bare[end..]
  if not label.bytes.all(c => label_bytes.has(c)) { return none }

  var parts = List<Part>()
  for digits in bare[..end].split('.') { parts.push(try Part.of(try digits.to_int())) }
  Version { parts, label }
}

pub fn Version.name(self) -> Text { @parts.map(part => "{part}").join(".") + @label }

// A part that isn't written counts as 0, so 2.1 and 2.1.0 are the same release.
pub fn Version.part(self, at: Int) -> Int {
  claim result == if 0 <= at < @parts.size { @parts[at] } else { 0 }

  @parts.get(at) else 0
}

// The first part that differs decides, as a number. Labels have no say.
pub fn Version.is_before(self, other: Version) -> Bool {
  claim result == any at in 0..max(@parts.size, other.parts.size) {
    @part(at) < other.part(at) and every earlier in 0..at { @part(earlier) == other.part(earlier) }
  }

  for at in 0..max(@parts.size, other.parts.size) {
    if @part(at) != other.part(at) { return @part(at) < other.part(at) }
  }

  false
}

// What a label says of a build. Nobody can tell whether "-x64" or "-hotfix" came before the
// release.
pub type Maturity = early | finished | unknown

// A finished release has no label, or just a build number. Only a label's first word makes a build
// early, since "-hotfix-beta" comes after the release.
pub fn Version.maturity(self) -> Maturity {
  if @label.is_empty() { return :finished }
  if @label.strip_prefix("+") is some(number) {
    is_number = not number.is_empty() and number.bytes.all(c => c.is_digit())
    return if is_number { :finished } else { :unknown }
  }

  words = @label.trim_prefix("-")
  first = words[..words.bytes.skip(0, letters)]
  if early_builds.has(first) { :early } else { :unknown }
}

// The order of fixes. It's that of the numbers, and then a finished release follows its early
// builds.
pub fn Version.is_earlier_fix(self, other: Version) -> Bool {
  @is_before(other)
    or (not other.is_before(self) and @maturity() == :early and other.maturity() == :finished)
}

// 2.10 and 2.10.0 are one build, and 2.10-beta is another.
pub fn Version.is_same_build(self, other: Version) -> Bool {
  not @is_before(other) and not other.is_before(self) and @label == other.label
}

pub proof fn order_is_consistent(a: Version, b: Version, c: Version) {
  claim not (a.is_before(b) and b.is_before(a))
  claim if a.is_before(b) and b.is_before(c) { a.is_before(c) }
  claim if a.is_before(c) { a.is_before(b) or b.is_before(c) }

  ties_have_equal_parts(a, b, max(a.parts.size, b.parts.size))
}

proof fn ties_have_equal_parts(a: Version, b: Version, count: Size) {
  claim a.is_before(b) or b.is_before(a) or every at in 0..count { a.part(at) == b.part(at) }

  if count > 0 { ties_have_equal_parts(a, b, count - 1) }
}

// What the claims mean by a version that has a fix: a later one, or the fix's own build, however
// its numbers are written. A finished release also has a fix with no label, and its early builds'.
pub spec fn has_fix(seen_in: Version?, fix: Version) -> Bool {
  seen = seen_in else return false
  is_in_release = fix.label == "" or fix.maturity() == :early
  is_in_build = seen.label == fix.label or (seen.maturity() == :finished and is_in_release)
  fix.is_before(seen) or (not seen.is_before(fix) and is_in_build)
}

// What a report's version says about a fix.
pub type Verdict =
  | old_release
  | came_back
  // The numbers are the same, and the labels don't show that this build has the fix.
  | other_build
  | no_version

pub fn judge(seen_in: Version?, fix: Version) -> Verdict {
  claim (result == :no_version) == (seen_in is none)
  claim if seen_in is some(seen) { (result == :old_release) == seen.is_before(fix) }
  claim if seen_in is some(seen) and (seen == fix or fix.is_before(seen)) { result == :came_back }
  claim (result == :came_back) == has_fix(seen_in, fix)

  seen = seen_in else return :no_version
  if seen.is_before(fix) { return :old_release }
  if fix.is_before(seen) or seen.label == fix.label { return :came_back }
  is_released = fix.label.is_empty() or fix.maturity() == :early
  if is_released and seen.maturity() == :finished { :came_back } else { :other_build }
}
