// Finds the error messages in a report, and reduces them to what stays the same between runs.
import text_search
import ./fields { legible, prose }

const punctuation = ascii_set("()[]\{}<>\"'`,.;:!?")
const code_bytes = ascii_set_where(c => c is 'A'..='Z' | '0'..='9' | '_')
const lead_ins: List<Text> = ["error", "fatal", "panic", "exception"]
const quote_cues: List<Text> = ["error", "says", "saying", "message", "dialog", "alert"]
const number_cues: List<Text> = ["error", "code", "status", "http", "errno"]

// An error counts even in a heading, or in a log that's pasted under a signature.
pub fn messages_in(text: Str) -> List<Text> {
  written = legible(text)
  prose(written).filter_map(line => message_in(line))
}

pub fn message_in(line: Str) -> Text? {
  straight = line.replace("“", "\"").replace("”", "\"")
  if straight.split('"').list() is [before, quoted, _, ..] {
    cue = before.lower_ascii()
    is_announced = quote_cues.any(word => cue.contains(word)) and quoted.trim().has(' ')
    is_error = is_announced or quoted.words().any(word => begins_error(word))
    if is_error and not signature(quoted).is_empty() { return quoted }
  }

  words = line.words().list()
  start = try words.find_where(word => begins_error(word))
  message = words[start..].map(word => "{word}").join(" ")
  if signature(message).is_empty() { none } else { message }
}

// "Error:", "TypeError", "java.io.IOException" and "ERR_NO_SPACE" each begin a message.
fn begins_error(word: Str) -> Bool {
  bare = word.trim_chars(punctuation)
  if lead_ins.has(bare.lower_ascii()) { return word.ends_with(":") }
  is_code = bare.has('_') and bare[0] is 'A'..='Z' and bare.bytes.all(c => code_bytes.has(c))
  is_code or bare.ends_with("Error") or bare.ends_with("Exception")
}

// Paths, addresses and counts vary from one machine to the next, so they're left out. The number
// in "status 413" is the error itself, so it stays, as does a name such as "S3Error" or "ERR_1001".
pub fn signature(message: Str) -> Text {
  var kept = List<Text>(), previous = ""
  for word in message.words() {
    folded = text_search.fold(word)
    bare = folded.trim_chars(punctuation)
    is_name = begins_error(word) and (bare.contains("err") or bare.ends_with("exception"))
    is_particular = bare.bytes.any(c => (c.is_digit() and not is_name) or c is '/' | '\\')
    varies = is_particular and not number_cues.has(previous)
    is_lead_in = kept.is_empty() and lead_ins.has(bare)
    if not (varies or is_lead_in or bare.is_empty()) { kept.push(bare) }
    previous = bare
  }

  kept.join(" ")
}
