// How alike two reports are, going by their uncommon words and their error messages.
import ./errors
import ./stock
import ./words

// Shared words score from 0 to 1. A shared error adds enough to be suggested by itself.
const least_score = 0.2
const error_score = 0.4
const least_shared_words = 2

// Each map goes from the form that's compared to the way that the report wrote it.
type Profile { id: Int, words: Map<Text, Text> = Map(), errors: Map<Text, Text> = Map() }

pub data Neighbor { id: Int, score: F64 }

// What two reports share. The rarest word comes first.
pub data Evidence { error: Text?, words: List<Text> }

pub type Index {
  profiles: List<Profile> = [],
  positions: Map<Int, Int> = Map(),
  // For each word and each error, the positions of the profiles that have it.
  with_word: Map<Text, List<Int>> = Map(),
  with_error: Map<Text, List<Int>> = Map(),
  // The weight of all of each profile's words.
  totals: List<F64> = [],
}

fn Profile.new(id: Int, text: Str) -> Profile {
  var profile = Profile { id }
  for line in stock.description(text) {
    for word in words.runs(line.words) {
      if words.stem(word) is some(stem) { _ = profile.words.get_or_insert(stem, word) }
    }
  }

  for message in errors.messages_in(text) { profile.errors[errors.signature(message)] = message }

  profile
}

// Takes each report's number and text.
pub fn Index.new(texts: [(Int, Text)]) -> Index {
  var index = Index {}
  for at, (id, text) in texts {
    profile = Profile(id, text)
    for stem, _ in profile.words { index.with_word.get_or_insert(stem, []).push(at) }
    for signature, _ in profile.errors { index.with_error.get_or_insert(signature, []).push(at) }
    index.positions[id] = at
    index.profiles.push(profile)
  }

  index.totals = index.profiles.map(profile => profile.words.keys().sum(stem => index.weight(stem)))
  index
}

// The fewer reports have a word, the more it weighs.
fn Index.weight(self, stem: Str) -> F64 {
  holders = @with_word.get(stem) else panic("every word of a profile is indexed")
  (1.0 + F64(@profiles.size) / F64(holders.size)).ln()
}

fn Index.position(self, id: Int) -> Int { @positions.get(id) else panic("every report is indexed") }

// The other reports that are like this one, with the closest first.
pub fn Index.neighbors(self, id: Int) -> List<Neighbor> {
  own = @position(id)
  scores = @scores(own)
  var found = List<Neighbor>()
  for at, score in scores {
    if at != own and score >= least_score { found.push(Neighbor { id: @profiles[at].id, score }) }
  }

  found.sort_with((a, b) => a.score > b.score)
  found
}

// Scores every profile against the one at `own`.
fn Index.scores(self, own: Int) -> List<F64> {
  var shared = List.filled(@profiles.size, 0.0), counts = List.filled(@profiles.size, 0)
  for stem, _ in @profiles[own].words {
    weight = @weight(stem)
    for at in (@with_word.get(stem) else continue) {
      shared[at] += weight
      counts[at] += 1
    }
  }

  var scores = List.filled(@profiles.size, 0.0)
  for signature, _ in @profiles[own].errors {
    for at in (@with_error.get(signature) else continue) { scores[at] = error_score }
  }

  for at, count in counts {
    if count >= least_shared_words {
      scores[at] += shared[at] / (@totals[own] * @totals[at]).sqrt()
    }
  }

  scores
}

pub fn Index.evidence(self, id: Int, other_id: Int) -> Evidence {
  own = @profiles[@position(id)]
  other = @profiles[@position(other_id)]
  stems = own.words.keys().filter(stem => other.words.has(stem))
  rarest_first = stems.sorted_by(stem => @with_word.get(stem)?.size else 0)
  Evidence {
    error: own.errors.filter((signature, _) => other.errors.has(signature)).values().first(),
    words: rarest_first.filter_map(stem => own.words.get(stem)),
  }
}
