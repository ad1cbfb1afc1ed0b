fn v(text: Str) -> Version { Version.parse(text) else panic("not a version") }

test "parts compare as numbers, and not as text or decimals" {
  expect v("2.9").is_before(v("2.10"))
  expect v("2.10.9").is_before(v("10.0"))
  expect v("2.1").is_before(v("2.1.0.1"))
  expect not v("2.10").is_before(v("2.9.99"))
}

test "missing parts and leading zeros make no difference" {
  expect not v("2.1").is_before(v("2.01.0")) and not v("2.01.0").is_before(v("2.1"))
}

test "a version may have a v before it and a label after it" {
  expect v(" V2.10.0-Beta.1 ") == Version { parts: [2, 10, 0], label: "-beta.1" }
  expect v("v3.0rc1").name() == "3.0rc1"
}

test "other text isn't a version" {
  text = each("", "v", "soon", "2.", ".2", "2..1", "2.x", "-1", "2.1 or so", "2,1", "2é")
  expect Version.parse(text) is none
  expect Version.parse("1.99999999999999999999") is none
}

test "the order is that of the numbers that were written" (a: (u8, u8, u8), b: (u8, u8, u8)) {
  expect v("{a.0}.{a.1}.{a.2}").is_before(v("{b.0}.{b.1}.{b.2}")) == (a < b)
}

test "a report is judged against the fix" {
  expect judge(v("2.9.5"), v("2.10")) == :old_release
  expect judge(v("2.10.0"), v("2.10")) == :came_back
  expect judge(v("2.11-beta"), v("2.10")) == :came_back
  expect judge(v("2.10-beta"), v("2.10")) == :other_build
  expect judge(v("2.10"), v("2.10-hotfix")) == :other_build
  expect judge(v("2.10+4512"), v("2.10.0")) == :came_back
  expect judge(v("2.10+4512"), v("2.10-rc1+4400")) == :came_back
  expect judge(v("2.10+4700"), v("2.10+4600")) == :other_build
  expect judge(v("2.10-rc1"), v("2.10-beta")) == :other_build
  expect judge(none, v("2.10")) == :no_version
}

test "a label says whether a build is early or finished, or else says nothing" {
  (labels, expected) = each(
    ("+4512 +0", Maturity.finished),
    ("-beta -beta.2 rc1 -RC1+4512 -alpha-x64 -nightly.20270105 -pre-release", Maturity.early),
    ("-x64 -4512 + +abc12 +4512-beta -device -hotfix -hotfix-beta", Maturity.unknown),
  )
  for label in labels.words() { expect v("2.10{label}").maturity() == expected }
  expect v("2.10").maturity() == :finished
}
