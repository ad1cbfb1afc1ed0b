fn kept(text: Str) -> Text {
  own_wording(text).map(line => "{line.written.trim()}").join(" / ")
}

test kept {
  "Subject: Re: Fwd: It hangs\n> Hi team\n> Thanks, Ana"     => "It hangs"
  "### Version\n\n2.9.1\n### What broke?\nIt hangs"          => "It hangs"
  "**Where:** the editor\n**How often:** daily"              => "the editor / daily"
  "Expected behaviour: no hang"                              => "no hang"
  "It hangs\nThis email and any files are private.\nDelete it." => "It hangs"
  "It hangs\nCheers,\nAna\nAcme support desk\nP.S. Only offline" => "It hangs / P.S. Only offline"
  "Regards,\nAna\nFrom: Bo\nSubject: It hangs\nOnly offline" => "It hangs / Only offline"
  "Love it.\nThanks!\nEvernote import hangs"                 => "Love it. / Evernote import hangs"
  "## Import hangs\nAt 50%\n## My setup\nA laptop"           => "## Import hangs / At 50% / A laptop"
  "<!-- Fill this in,\nand be brief. --> It hangs"           => "It hangs"
  "Add any other context about the problem here. It hangs"   => "It hangs"
  "Version:\nIt hangs"                                       => "It hangs"
  "Thanks!\n![image](a.png)\nEvernote import hangs"          => "Evernote import hangs"
  "### Version\n![About](a.png)\nIt hangs"                   => "It hangs"
  "Browser: clipper crashes\nhttps://x.org"                  => "Browser: clipper crashes"
  "**Steps:** https://x.org - it hangs"                      => "https://x.org - it hangs"
  "**Describe the bug**\n**Screenshots**"                    => ""
}

test "a description that only resembles stock wording is kept" {
  text = each(
    "Hello screen freezes",
    "Highlights vanish, again",
    "Version 2.9.1\nIt hangs",
    "<!-- breaks a note\nfor good",
    "Export fails [e.g. to PDF] at once",
    "- [ ] Evernote import hangs",
    "Hi-res images blur",
    "Screenshots don't work",
    "Thanks, but it still hangs",
    "Sent from my iPhone, a note arrives empty",
    "Browser: clipper crashes",
    "It hangs\n**All my notes are gone**",
    "**Sidebar** forgets its width\n**Tags** vanish too",
    "It crashes\n#0 draw_table\n#1 export_note",
  )
  expect own_wording(text).map(line => line.words).join("\n") == text
}

test "whatever is kept is part of the text" (text: Text) {
  expect own_wording(text).all(line => text.contains(line.written))
}
