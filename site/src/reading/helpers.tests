// What the tests of reading share: the lines and questions that they draw reports from.
import ./pasted { read_report }

// A report's version, as in "stated 2.9" or "guessed 2.9".
pub fn version_read(text: Str) -> Text {
  report = read_report(text)
  found = report.version() else return "none"
  "{if report.stated is none { "guessed" } else { "stated" }} {found.name()}"
}

pub type Number = older | newer | unreadable

pub type LineKind =
  | app(Number)
  | plain(Number)
  | release(Number)
  | sentence(Number)
  | browser
  | os
  | device
  | blank

pub type Lines = List<LineKind> where it.size <= 6

// The fix that these are judged against is in 2.10.
table written(number: Number) -> Str {
  :older      => "2.9.1"
  :newer      => "17.2"
  :unreadable => "latest"
}

pub fn text_of(lines: [LineKind]) -> Text {
  lines
    .map(line => match line {
      :app(number) => "App version: {written(number)}"
      :plain(number) => "- Version: {written(number)}"
      :release(number) => "**Release:** {written(number)}"
      :sentence(number) => "I'm on {written(number)}."
      :browser => "Browser: Firefox"
      :os => "- OS:"
      :device => "**device**: Pixel"
      :blank => ""
    })
    .join("\r\n")
}

pub table Question | label: Str     | answer: Str            | example: Str {
  sender           | "Reported by:" | "Ana Ruiz <ana@x.org>" | "jo@example.com"
  subject          | "Subject:"     | "Export hangs"         | "A short title"
  app              | "App version:" | "2.9.1"                | "3.0"
  version          | "- Version:"   | "2.9 beta"             | "22"
  browser          | " - Browser:"  | "Firefox"              | "chrome"
  details          | "Details:"     | "I'm on 2.8"           | "it began in 4.1"
  logs             | "Logs:"        | "IOError: disk full"   | "TypeError: x is undefined"
}
