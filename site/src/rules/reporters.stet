// Who sent a report, and when two signatures are the same person.
import json { Json }
import unicode

const address_wrapping = ascii_set("<>()[]\"',;.")
const name_wrapping = ascii_set("\"',- ")

// Either field may be empty, but `parse` never leaves both so.
pub data Reporter { name: Text = "", email: Text = "" }
pub Reporter is Json

// Reads "Ana Ruiz", "ana@example.com" or "Ana Ruiz <ana@example.com>".
pub fn Reporter.parse(signature: Str) -> Reporter? {
  var names = List<Text>(), email = ""
  spaced = signature.replace("<", " <")
  for word in unicode.words(spaced) {
    bare = word.trim_chars(address_wrapping)
    if email.is_empty() and bare.has('@') and not bare.starts_with("@") {
      email = bare.trim_prefix("mailto:")
    } else {
      names.push(word.trim_prefix("@"))
    }
  }

  name = names.join(" ")
  reporter = Reporter { name: name.trim_chars(name_wrapping), email }
  if reporter.label().is_empty() { none } else { reporter }
}

pub fn Reporter.label(self) -> Str {
  if @name.is_empty() { @email } else { @name }
}

pub fn Reporter.signature(self) -> Text {
  if @name.is_empty() or @email.is_empty() { @label() } else { "{@name} <{@email}>" }
}

// A signature without the differences of case and spacing that don't make another person.
fn Reporter.folded(self) -> Reporter {
  Reporter { name: unicode.name_key(@name), email: unicode.name_key(@email) }
}

// A person is known by their address. A bare name takes the address that it has on another of the
// bug's reports, if there is one.
fn identity(signed: Reporter, everyone: [Reporter]) -> Text {
  if not signed.email.is_empty() { return signed.email }
  namesake = everyone.first_where(other => other.name == signed.name and not other.email.is_empty())
  if namesake is some(found) { found.email } else { signed.name }
}

// Returns the position of each key's first appearance.
fn first_appearances(keys: [Text]) -> List<Int> {
  claim every at in result { 0 <= at < keys.size }
  claim every later in 0..result.size {
    every earlier in 0..later { keys[result[earlier]] != keys[result[later]] }
  }

  claim every key in keys {
    any at in result { keys[at] == key }
  }

  var found = List<Int>()
  for at, key in keys {
    if not found.any(earlier => keys[earlier] == key) { found.push(at) }
  }

  found
}

// Returns one signature for each person who is among them.
pub fn distinct(signatures: [Reporter]) -> List<Reporter> {
  spec all = signatures.map(signed => signed.folded())

  // Nobody is counted twice, and nobody is left out or made up.
  claim every later in 0..result.size {
    every earlier in 0..later {
      identity(result[earlier].folded(), all) != identity(result[later].folded(), all)
    }
  }

  claim every signed in signatures {
    any counted in result {
      identity(counted.folded(), all) == identity(signed.folded(), all)
    }
  }

  claim every counted in result { signatures.has(counted) }

  // However identities are worked out, writing again from one address can't inflate a count.
  claim every later in 0..result.size {
    every earlier in 0..later {
      result[later].folded().email.is_empty()
        or result[earlier].folded().email != result[later].folded().email
    }
  }

  everyone = signatures.map(signed => signed.folded())
  first_appearances(everyone.map(signed => identity(signed, everyone))).map(at => signatures[at])
}
