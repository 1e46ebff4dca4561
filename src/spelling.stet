// Corrects the typing mistakes in searches, from the words of one collection's articles.
import json { Json }
import ./collection { Collection }
import ./matching { is_a_to_z, Matching }
import ./words { Query }

// One word of a search, and the word that's searched for. They're the same unless it's corrected.
pub data Spelling is Json { typed: Text, used: Text }

// The search that's run in place of the one that was typed.
pub fn corrected(spellings: [Spelling]) -> Query { Query.of(spellings.map(it => it.used)) }

// Like an index, it lasts for one request, and reads the articles once for all of its searches.
pub type Speller {
  pub readonly collection: Collection,
  used: Map<Text, Text>,  // for each word of its searches that may be corrected
}

pub fn Speller.new(collection: Collection, queries: [Query]) -> Speller {
  matching = collection.matching()
  words =
    Set.of(queries.flat_map(query => query.words)).keys().filter(it => may_correct(matching, it))

  matches = Tally(collection, words, word => collection.words_matching(word))
  var used = Map<Text, Text>(), unknown = List<Text>()
  for word in words {
    if collection.words_matching(word).any(it => matches.count(it) > 0) {
      used[word] = word
    } else {
      unknown.push(word)
    }
  }

  slips = Tally(collection, unknown, word => slips_of(word))
  for word in unknown { used[word] = slips.commonest(slips_of(word)) else word }
  Speller { collection: copy collection, used }
}

// The speller has to have been made for this query.
pub fn Speller.spell(self, query: Query) -> List<Spelling> {
  matching = @collection.matching()
  has_pin = @collection.pins.has(query.key())
  query.words.map(typed => {
    if has_pin or not may_correct(matching, typed) { return Spelling { typed, used: typed } }
    Spelling { typed, used: @used.get(typed) else panic("a speller is made for its searches") }
  })
}

fn may_correct(matching: Matching, word: Str) -> Bool {
  matching.typos and 5 <= word.size <= 30 and is_a_to_z(word) and not matching.literal.has(word)
}

const letters = "abcdefghijklmnopqrstuvwxyz"

// The words that are one slip away, and have the same first letter. Some come twice, and the word
// itself is among them.
fn slips_of(word: Str) -> List<Text> {
  var slips = List<Text>()
  for at in 1..=word.size {
    (start, rest) = (word[..at], word[at..])
    for letter in letters.chars { slips.push("{start}{letter}{rest}") }
    if rest.size >= 1 {
      slips.push("{start}{rest[1..]}")
      for letter in letters.chars { slips.push("{start}{letter}{rest[1..]}") }
    }

    if rest.size >= 2 { slips.push("{start}{rest[1..2]}{rest[..1]}{rest[2..]}") }
  }

  slips
}

// How many articles have each of some words, as spelled.
type Tally { words: Set<Text>, counts: List<Int> }

// Counts all that `related` gives for each of `typed`.
fn Tally.new(collection: Collection, typed: [Text], related: fn(Str) -> List<Text>) -> Tally {
  var words = Set<Text>()
  for word in typed { words.extend(related(word)) }

  var counts = List.filled(words.size, 0)
  if not words.is_empty() {
    for (_, article) in collection.articles.all().to_list() {
      for (place, _) in article.mentions_among(words) { counts[place] += 1 }
    }
  }

  Tally { words, counts }
}

fn Tally.count(self, word: Str) -> Int {
  @counts[@words.position(word) else panic("a tally is made for its words")]
}

// Ties go alphabetically. Returns none if no article has any of them.
fn Tally.commonest(self, words: [Text]) -> Text? {
  words.filter(word => @count(word) > 0).min_by(word => (-@count(word), word[..]))
}
