// Finds the line that says who sent a report.
import ../rules/reporters { Reporter }
import ./fields { field_in, first_filled, is_forward, reporter_fields }
import ./signatures { read_signature }

const quoting = ascii_set("> ")

pub fn reporter_in(text: Str) -> Reporter? {
  if forwarded_sender(text) is some(sender) { return sender }
  read_signature((try first_filled(text, reporter_fields)).marked_value())
}

// A forwarded mail's first "From:" is whoever passed it on. Some mail apps quote the second with
// ">".
fn forwarded_sender(text: Str) -> Reporter? {
  if not is_forward(text) { return none }
  senders = text.lines().filter_map(line => field_in(line.trim_start_chars(quoting), ["from"]))
  read_signature((try senders.get(1)).marked_value())
}
