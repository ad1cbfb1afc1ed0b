test "a version is found in a sentence" {
  line = each(
    "I'm on 2.9.1.",
    "I'm on 2.9.1, is this fixed in 2.10?",
    "Broken (v2.9.1)",
    "since updating to 2.9.1, and 2.9.1 only",
    "App version 2.9.1 on iOS 17.2, Safari version 17.1",
    "It hangs in 2.5 seconds running 2.9.1",
    "In 2.9.1 I get SslError: version 3.0.2 is too old",
  )
  expect in_sentences([line]) == Version.parse("2.9.1")
}

test "other numbers aren't taken for the version" {
  line = each(
    "On macOS 14.2.1 with OpenSSL 3.0.2",
    "It broke on 12.03.2026 on 192.168.0.1",
    "Set the zoom to 3.5, and it fails in 4.5s",
    "I heard that it's fixed in version 2.10",
    "It fails on 2.8 and on 2.10",
    "",
  )
  expect in_sentences([line]) is none
}

test "a beta doesn't pass for the finished release" {
  expect in_answer("2.10.0 Beta 3") == Version.parse("2.10.0-beta")
  expect in_sentences(["Seen in 2.10 (rc1)"]) == Version.parse("2.10-rc1")
}

test "pre and prerelease are labels only when they're joined to the number" {
  word = each("pre", "prerelease")
  expect in_answer("Fieldnote 2.10-{word}")?.maturity() == :early
  expect in_answer("Fieldnote 2.10 {word}") == Version.parse("2.10")
}
