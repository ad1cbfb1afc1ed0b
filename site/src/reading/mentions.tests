test "a version is found in a sentence" {
  line = each(
    "I'm on 2.9.1.",
    "I'm on 2.9.1, is this fixed in 2.10?",
    "Broken (v2.9.1)",
    "since updating to 2.9.1, and 2.9.1 only",
    "App version 2.9.1 on iOS 17.2, Safari version 17.1",
    "It hangs in 2.5 seconds running 2.9.1",
    "In 2.9.1 I get SslError: version 3.0.2 is too old",
  )
  expect version_in([line]) == Version.parse("2.9.1")
}

test "other numbers aren't taken for the version" {
  line = each(
    "On macOS 14.2.1 with OpenSSL 3.0.2",
    "It broke on 12.03.2026 on 192.168.0.1",
    "Set the zoom to 3.5, and it fails in 4.5s",
    "I heard that it's fixed in version 2.10",
    "It fails on 2.8 and on 2.10",
    "",
  )
  expect version_in([line]) is none
}

test "a field may say more than the number" {
  expect version_in_field("Fieldnote 2.9 (Windows 10.0)")?.number == Version.parse("2.9")
  expect version_in_field("3")?.number == Version.parse("3")
  expect version_in_field("Android 14") is none and version_in_field("the latest") is none
}

test "a build's number or a date doesn't pass for a very new version" {
  expect version_in_field(each("latest (build 4512)", "as of 2026-01-05", "64-bit")) is none
}

test "a beta doesn't pass for the finished release" {
  expect version_in_field("2.10.0 Beta 3")?.number == Version.parse("2.10.0-beta")
  expect version_in(["Seen in 2.10 (rc1)"]) == Version.parse("2.10-rc1")
}

test "a field's first dotted number is the last resort, and keeps its label" {
  (value, expected) = each(
    ("Android 14.2, Fieldnote 2.9", "2.9"),
    ("Android 14.2, Fieldnote-2.9", "14.2"),
    ("iOS 2.10.0 Beta 3", "2.10.0-beta"),
    ("Fieldnote-2.10.0-rc1.", "2.10.0-rc1"),
    ("Fieldnote_2.10.0+4512_x64", "2.10.0+4512"),
    ("win32-2.10.1.dmg", "2.10.1"),
    ("1...2.9", "2.9"),
  )
  expect version_in_field(value)?.number == Version.parse(expected)
}
