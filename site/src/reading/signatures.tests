test "a signature is read in its usual forms" {
  text = each(
    "Ana Ruiz <ana@x.org>",
    ` "Ana  Ruiz"<ana@x.org>`,
    "ana@x.org, Ana Ruiz",
    "Ana Ruiz (ana@x.org)",
  )
  expect read_signature(text) == Reporter { name: "Ana Ruiz", email: "ana@x.org" }
  expect read_signature("@ana") == Reporter { name: "ana" }
  expect read_signature(" - ") is none
}

test "a signature gives the same name and address, whatever marks are around them" {
  (called, email) = each(
    ("Ana Ruiz", "ana@x.org"),
    ("Ana Ruiz", "ana@y.org"),
    ("Ana Rey", "ana.rey@x.org"),
    ("Zoë O'Neil", "zoe+bugs@x.org"),
  )
  name = each("_", "\"_\"", "“_”", "**_**", "[_]").replace("_", called)
  marks = each("<_>", "(_)", "`_`", "**_**", "(MAILTO:_)", "[_](mailto:_)", "<_<mailto:_>>")
  address = marks.replace("_", email)
  expect read_signature(address) == Reporter { email }

  expected = Reporter { name: called, email }
  for gap in ["", " ", ",", " - "] {
    expect read_signature("{name}{gap}{address}") == expected
    expect read_signature("{address}{gap}{name}") == expected
  }
}

test "a name keeps its own marks" {
  name = each("Ruiz, Ana", "Ana (Acme)", "Ana@Acme", "Ana Jr.", "builder[bot]", "Jo-Ann O'Neil")
  expect read_signature("{name} <o'neil@x.org>") == Reporter { name, email: "o'neil@x.org" }
}

fn read(signature: Str) -> Text {
  signed = read_signature(signature) else return "nobody"
  "{signed.name} / {signed.email}"
}

test read {
  "Ana <old@x.org> <ana@x.org>"       => "Ana <old@x.org> / ana@x.org"
  "old@x.org <ana@localhost>"         => "old@x.org / ana@localhost"
  "Ana <ana@x.org>, Bo <bo@x.org>"    => "Ana Bo <bo@x.org> / ana@x.org"
  "ana@x.org <https://x.org/@ana.r>"  => "<https://x.org/@ana.r> / ana@x.org"
  "ana+b@x.org<mailto:ana%2Bb@x.org>" => " / ana+b@x.org"
  "_ana@x.org (Ana Ruiz)_"            => "Ana Ruiz / ana@x.org"
  "_ana@x.org _Ana Ruiz_"             => "Ana Ruiz / _ana@x.org"
  "Ana _<ana@x.org>_"                 => "Ana / ana@x.org"
  "アナ（ana@x.org）"                 => "アナ / ana@x.org"
  "a*b@x.org"                         => " / a*b@x.org"
  "o’neil@x.org"                      => " / o’neil@x.org"
  "ana@x.org (\"Ana (Acme)\")."       => "Ana (Acme) / ana@x.org"
  "ana@x.org (Ana) at (Acme)"         => "(Ana) at (Acme) / ana@x.org"
  "Ana <ana@x.org> (Acme)"            => "Ana (Acme) / ana@x.org"
  "@ana@mastodon.social"              => "ana@mastodon.social / "
}
