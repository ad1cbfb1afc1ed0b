// Who sent a report, and when two signatures are the same person.
import json { Json }
import unicode

// Either field may be empty, but `read_signature` never leaves both so.
pub data Reporter { name: Text = "", email: Text = "" }
pub Reporter is Json

pub fn Reporter.label(self) -> Str {
  if @name.is_empty() { @email } else { @name }
}

// A name that has its own "<…>" is quoted, so that `read_signature` finds the same address again.
pub fn Reporter.signature(self) -> Text {
  if @name.is_empty() or @email.is_empty() { return @label() }
  if @name.has('<') { "\"{@name}\" <{@email}>" } else { "{@name} <{@email}>" }
}

// A signature without the differences of case and spacing that don't make another person.
pub fn Reporter.folded(self) -> Reporter {
  Reporter { name: unicode.name_key(@name), email: unicode.name_key(@email) }
}

pub fn Reporter.gives_address(self) -> Bool { not unicode.name_key(@email).is_empty() }

// A person is known by their address. A bare name takes the address that it has on another of the
// bug's reports, if there is one.
pub fn identity(signed: Reporter, everyone: [Reporter]) -> Text {
  if not signed.email.is_empty() { return signed.email }
  namesake = everyone.first_where(other => other.name == signed.name and not other.email.is_empty())
  if namesake is some(found) { found.email } else { signed.name }
}

// The next four say how many people there are, without using `identity` or `folded`.
spec fn has_address(signed: Reporter) -> Bool { not unicode.name_key(signed.email).is_empty() }

spec fn address_or_name(signed: Reporter) -> Text {
  unicode.name_key(if has_address(signed) { signed.email } else { signed.name })
}

// Whether it's a bare name that another of the signatures gives with an address.
spec fn is_short_form(signed: Reporter, signatures: [Reporter]) -> Bool {
  not has_address(signed) and any full in signatures {
    has_address(full) and unicode.name_key(full.name) == unicode.name_key(signed.name)
  }
}

// Each different address is a person, and so is each name that never comes with an address.
pub spec fn people_among(signatures: [Reporter]) -> [Text] {
  claim every person in result {
    any signed in signatures {
      not is_short_form(signed, signatures) and address_or_name(signed) == person
    }
  }

  claim every signed in signatures {
    is_short_form(signed, signatures) or result.has(address_or_name(signed))
  }

  without_repeats(
    signatures.filter(signed => not is_short_form(signed, signatures)).map(address_or_name)
  )
}

spec fn without_repeats(keys: [Text]) -> [Text] {
  claim result.all_distinct(key => key)
  claim every key in result { keys.has(key) }
  claim every key in keys { result.has(key) }

  last = keys.last() else return []
  earlier = without_repeats(keys[..keys.size - 1])
  if earlier.has(last) { earlier } else { earlier + [last] }
}

// The identities are just the people.
pub proof fn identities_are_people(signatures: [Reporter]) {
  spec everyone = signatures.map(signed => signed.folded())

  require every signed in signatures { signed.folded() returns _ }

  claim every signed in signatures {
    people_among(signatures).has(identity(signed.folded(), everyone))
  }

  claim every person in people_among(signatures) {
    any signed in signatures { identity(signed.folded(), everyone) == person }
  }

  prove every signed in signatures {
    is_short_form(signed, signatures)
      or identity(signed.folded(), everyone) == address_or_name(signed)
  }
}

// Writing again never raises a count, and the order of the reports makes no difference to it.
pub proof fn repeats_and_order_are_ignored(a: [Reporter], b: [Reporter]) {
  require every signed in a { b.has(signed) }
  require every signed in b { a.has(signed) }
  claim people_among(a).size == people_among(b).size

  same_people(a, b)
  same_people(b, a)  // So each list has the other's people, and neither can be longer.

  pigeonhole(people_among(a), key => key, people_among(b))
  pigeonhole(people_among(b), key => key, people_among(a))
}

proof fn same_people(a: [Reporter], b: [Reporter]) {
  require every signed in a { b.has(signed) }
  require every signed in b { a.has(signed) }
  claim every person in people_among(a) { people_among(b).has(person) }

  prove every signed in a { is_short_form(signed, a) == is_short_form(signed, b) }
}

// People who have different addresses are all counted, whatever their names and whoever else wrote.
pub proof fn addresses_are_kept_apart(signatures: [Reporter], strangers: [Reporter]) {
  require every signed in strangers { signatures.has(signed) and has_address(signed) }
  require strangers.all_distinct(address_or_name)
  claim people_among(signatures).size >= strangers.size

  pigeonhole(strangers, address_or_name, people_among(signatures))
}
