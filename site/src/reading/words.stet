// Breaks text into the words that could tell one bug from another.
import text_search
import unicode

// These are common in any report, which a board with only a few reports couldn't learn.
const filler_text = """
  about after again all also always and any anything app are back because been before broken bug
  but can cannot could did didn does doesn don each error even ever every fix for from get gets got
  had happen happened happens has have hello help how into isn issue its just like more much never
  not nothing now off once one only other our out over please problem same says see seems should
  since some still than thank thanks that the their them then there these they this time too tried
  try use using version very was way were what when whenever where which while why will with won
  work working works would you your
  """
const filler: List<Text> = filler_text.words().list().map(word => "{word}")
const endings: List<Text> = ["ing", "ed", "es", "s", "e"]

// Returns what "crashes", "Crashed" and "crashing" share, or none for a word that says nothing.
pub fn stem(word: Str) -> Text? {
  if word.size < 3 or not word.chars.all(is_in_word) { return none }
  folded = text_search.fold(word)
  if folded.bytes.all(c => c.is_digit()) or filler.has(folded) { return none }
  if folded.ends_with("ss") { return folded }
  for ending in endings {
    if folded.strip_suffix(ending) is some(root) and root.size >= 3 { return root }
  }

  folded
}

// Splits text into its words and the gaps between them, which together are all of it.
pub fn runs(text: Str) -> List<Str> {
  var found = List<Str>(), rest = text
  while not rest.is_empty() {
    (word, after_word) = unicode.split_prefix_where(rest, is_in_word)
    (gap, after_gap) = unicode.split_prefix_where(after_word, c => not is_in_word(c))
    if not word.is_empty() { found.push(word) }
    if not gap.is_empty() { found.push(gap) }
    rest = after_gap
  }

  found
}

fn is_in_word(c: Char) -> Bool { c == '_' or unicode.is_word_char(c) }

pub data Piece { text: Text, is_marked: Bool }

// Cuts text into pieces, and marks those that are a form of one of these words.
pub fn mark(text: Str, wanted: [Text]) -> List<Piece> {
  stems = Set.of(wanted.filter_map(word => stem(word)))
  var pieces = List<Piece>()
  for run in runs(text) {
    is_marked = stem(run) is some(found) and stems.has(found)
    if edit pieces.last() is some(last) and last.is_marked == is_marked {
      last.text.add(run)
    } else {
      pieces.push(Piece { text: run, is_marked })
    }
  }

  pieces
}
