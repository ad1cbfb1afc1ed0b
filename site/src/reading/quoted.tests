const on = "On Thu, 7 Jan 2027 at 10:12, Support <help@x.org> wrote:"

// In these tables, " / " is a line break, and ON and ORIGINAL stand for the two opening lines.
fn left_of(short: Str) -> Text {
  text = short.replace("ORIGINAL", original_message).replace("ON", on).replace(" / ", "\n")
  (cut_from(text) else return "whole").trim_suffix("\n").replace("\n", " / ")
}

test "an opening takes the later lines that begin with >, or all below it if none does" {
  (text, left) = each(
    ("Yes / ON / > a / >> b / >", "Yes"),
    ("Yes / ON / a / b", "Yes"),
    ("Yes / ON", "Yes"),
    ("ON / > a / Yes / > b /  / No >", "Yes /  / No >"),
    ("> my log / ON / > a", "> my log"),
    ("> my log / ON / a", "> my log"),
    ("ON / > a / Yes / ON / b", "Yes"),
    ("ON / Yes / ORIGINAL / > a / b", "Yes"),
    ("Yes / ORIGINAL / > a / b", "Yes"),
  )
  expect left_of(text) == left
}

test "an opening may be wrapped at any of its spaces but the first, or before the address closes" {
  for at in 3..on.size {
    if on[at] is not (' ' | '>') { continue }
    for below in ["> a\nYes", "a"] {
      expect cut_from("Hi\n{on[..at]}\n{on[at..].trim()}\n{below}")
        == if below == "a" { "Hi\n" } else { "Hi\nYes" }
    }
  }
}

test "a reporter's own line that begins with On isn't joined to the quoted mail below it" {
  own = each("On my phone too", "On Monday at 9:30 it doubled", "On Monday the log wrote:")
  expect left_of("{own} / ON / > a") == own
  expect left_of("{own} / On Thu at 10:12, Support / <help@x.org> wrote: / > a") == own
  expect left_of("Hi / {own} / > ON / > a") == "whole"
}

test left_of {
  "Yes / On Monday the log wrote: / > a"             => "whole"
  "Yes / > a"                                        => "whole"
  "Yes / on Thu at 10:12, Bo wrote: / > a"           => "whole"
  "Yes / Once at 10:12 Bo wrote: / > a"              => "whole"
  "Yes / On Thu at 10:12, Bo wrote: hello / > a"     => "whole"
  "Yes / On Thu at 10:12, / Bo / wrote: / > a"       => "whole"
  "Yes / On Thu at 10:12, /  / Bo wrote: / > a"      => "whole"
  "Yes / On 10.0.0.1:22 the log wrote: / > a"        => "whole"
  "Yes / On export.js:21 and row 3:214 it wrote: / > a" => "whole"
  "Yes / On a 16:9 screen, 80:20 split, it wrote: / > a" => "whole"
  "Yes / See -----Original Message----- / a"         => "whole"
  "Yes / ----- Original Message ----- / a"           => "whole"
  "Yes / On 1/7/27 9:05AM, Bo wrote: / > a"          => "Yes"
  "Yes / On 2027-01-07T23:59:30.5Z, Bo wrote: / > a" => "Yes"
  "Yes / On\u{a0}Thu at 9:05\u{202f}AM Bo wrote:\u{a0} / a" => "Yes"
}

test "a forward has no quoted mail, and nor has a report that would be blank without it" {
  (text, left) = each(
    ("Subject: Fwd: It hangs / ORIGINAL / a", "whole"),
    ("**Subject:** fw: It hangs / ON / > a", "whole"),
    ("Subject: Re: Fwd: It hangs / ON / > a", "Subject: Re: Fwd: It hangs"),
    ("Yes / ORIGINAL / Subject: Fwd: It hangs", "Yes"),
    ("ORIGINAL / a", "whole"),
    (" \u{a0}\r / ON / > a /  / > b", "whole"),
    ("From: Bo / ON / > a", "From: Bo"),
  )
  expect left_of(text) == left
}

table Kind | written: Str {
  said     | " It doubles é\t"
  said_on  | "On my phone too"
  blank    | ""
  angled   | "> We fixed it"
  opening  | "On Thu at 10:12, Bo wrote: "
  wrapped  | "On Thu at 10:12, Bo\n<bo@x.org> wrote:"
  untimed  | "On Monday the log wrote:"
  original | "-----Original Message----- "
  forward  | "Subject: Fwd: It doubles"
}

type Mail = List<Kind> where it.size <= 8

// README.md's rule, worked out from the kinds of the lines and not from their text.
fn own_lines(mail: [Kind]) -> List<Int> {
  var quoted = Set<Int>()
  for at, kind in mail {
    if kind is not (:opening | :wrapped | :original) { continue }
    quoted.add(at)
    takes_all = kind == :original or not mail[at..].has(:angled)
    for later in at + 1..mail.size {
      if takes_all or mail[later] == :angled { quoted.add(later) }
    }
  }

  all = List.filled_by(mail.size, at => at)
  own = all.filter(at => not quoted.has(at))
  if own.all(at => mail[at] == :blank) or own.any(at => mail[at] == :forward) { all } else { own }
}

test "just the quoted lines are cut, and the others stay exactly as they were" (
  mail: Mail,
  has_returns: Bool,
) {
  ending = if has_returns { "\r\n" } else { "\n" }
  lines = mail.map(kind => "{kind.written}\n".replace("\n", ending))
  own = own_lines(mail)
  expect cut_from(lines.join(""))
    == if own.size == mail.size { none } else { own.map(at => lines[at]).join("") }
}
