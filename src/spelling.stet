// Corrects the typing mistakes in searches, from the words of one collection's articles.
import json { Json }
import ./collection { Article, Collection }
import ./matching { is_a_to_z, Matching }
import ./words { Query }

// One word of a search, and the word that's searched for. They're the same unless it's corrected.
pub data Spelling is Json { typed: Text, used: Text }

// The search that's run in place of the one that was typed.
pub fn corrected(spellings: [Spelling]) -> Query { Query.of(spellings.map(it => it.used)) }

// Like an index, it lasts for one request, and reads the articles once for all of its searches.
pub type Speller {
  pub readonly collection: Collection,
  used: Map<Text, Text>,  // for each word of its searches that may be corrected
}
  claim every typed, used in @used { is_best_spelling(@collection, typed, used) }
  claim every typed, used in @used { is_harmless(@collection, typed, used) }

spec fn articles_with(collection: Collection, word: Str) -> Int {
  count_with(collection.articles.entries(), word)
}

spec fn count_with(articles: [(Text, Frozen<Article>)], word: Str) -> Int {
  articles.count(((_, article)) => article.mentions.has(word))
}

// Whether an article has the word, a synonym of it, or a form of either.
spec fn finds_article(collection: Collection, word: Str) -> Bool {
  any it in collection.words_matching(word) { articles_with(collection, it) > 0 }
}

// Whether an article has `word`, and none of `words` is in more, or ties and comes before it.
spec fn is_commonest(collection: Collection, word: Str, words: [Text]) -> Bool {
  spec count = articles_with(collection, word)
  count > 0 and words.has(word) and every other in words {
    articles_with(collection, other) < count
      or (articles_with(collection, other) == count and word <= other)
  }
}

spec fn is_best_spelling(collection: Collection, typed: Str, used: Str) -> Bool {
  if finds_article(collection, typed)
      or every slip in slips_of(typed) { articles_with(collection, slip) == 0 } {
    used == typed
  } else {
    is_commonest(collection, used, slips_of(typed))
  }
}

// A customer is never steered away from an article that has their word or a synonym of it, or to a
// word that no article has.
spec fn is_harmless(collection: Collection, typed: Str, used: Str) -> Bool {
  used == typed
    or (articles_with(collection, used) > 0
      and articles_with(collection, typed) == 0
      and every synonym in collection.synonyms.row(typed) else [] {
        articles_with(collection, synonym) == 0
      })
}

// The whole rule for one word of a search.
pub spec fn Spelling.is_right(self, collection: Collection, query: Query) -> Bool {
  opaque
  setting = collection.settings.row("all") else return @used == @typed
  if setting.typos
      and collection.pins.row(query.key()) is none
      and not setting.literal.has(@typed)
      and 5 <= @typed.size <= 30
      and every byte in @typed.bytes { 'a' <= byte <= 'z' } {
    is_best_spelling(collection, @typed, @used)
  } else {
    @used == @typed
  }
}

pub spec fn is_spelling_of(spellings: [Spelling], collection: Collection, query: Query) -> Bool {
  spellings.size == query.words.size and every at, it in spellings {
    it.typed == query.words[at] and it.is_right(collection, query)
  }
}

proof fn one_spelling_is_right(a: [Spelling], b: [Spelling], collection: Collection, query: Query) {
  require is_spelling_of(a, collection, query) and is_spelling_of(b, collection, query)
  claim a == b
}

// Spells a customer's search.
pub fn spell(collection: Collection, query: Query) -> List<Spelling> {
  claim is_spelling_of(result, collection, query)
  claim every it in result { is_harmless(collection, it.typed, it.used) }

  Speller(collection, [query]).spellings(query)
}

// Typing the corrected words leaves nothing to correct.
pub proof fn corrections_are_final(collection: Collection, query: Query) {
  require query.words.strictly_sorted((a, b) => a < b)
  claim if spell(collection, query) returns first {
    if corrected(first) returns retyped {
      if spell(collection, retyped) returns second {
        if corrected(second) returns again { again == retyped }
      }
    }
  }

  if spell(collection, query) returns first {
    if corrected(first) returns retyped {
      if spell(collection, retyped) returns second {
        if collection.pins.row(query.key()) is not none {
          prove every it in first { it.used == it.typed }
          prove first.map(it => it.used) == query.words
          same_members_sorted(retyped.words, query.words, (a, b) => a < b)
        }

        prove every it in second {
          any earlier in first { earlier.used == it.typed }
        }

        prove every it in second { it.used == it.typed }
        prove second.map(it => it.used) == retyped.words
        if corrected(second) returns again {
          same_members_sorted(again.words, retyped.words, (a, b) => a < b)
        }
      }
    }
  }
}

pub fn Speller.new(collection: Collection, queries: [Query]) -> Speller {
  claim identical(result.collection, collection)

  matching = collection.matching()
  words =
    Set.of(queries.flat_map(query => query.words)).keys().filter(it => may_correct(matching, it))

  matches = Tally(collection, words, word => collection.words_matching(word))
  var used = Map<Text, Text>(), unknown = List<Text>()
  for word in words {
    invariant every typed, kept in used { kept == typed and finds_article(collection, typed) }
    invariant every typed in unknown { not finds_article(collection, typed) }
    invariant every typed in unknown {
      articles_with(collection, typed) == 0
        and every synonym in collection.synonyms.row(typed) else [] {
          articles_with(collection, synonym) == 0
        }
    }

    if collection.words_matching(word).any(it => matches.count(it) > 0) {
      used[word] = word
    } else {
      unknown.push(word)
    }
  }

  slips = Tally(collection, unknown, word => slips_of(word))
  for word in unknown {
    invariant every typed, best in used { is_best_spelling(collection, typed, best) }
    invariant every typed, best in used { is_harmless(collection, typed, best) }

    used[word] = slips.commonest(slips_of(word)) else word
  }

  Speller { collection: copy collection, used }
}

// The speller has to have been made for this query.
pub fn Speller.spell(self, query: Query) -> List<Spelling> {
  // So a preview corrects a search just as a customer's is, whatever else it searches for.
  claim if spell(@collection, query) returns alone { result == alone } by {
    if spell(@collection, query) returns alone {
      one_spelling_is_right(result, alone, @collection, query)
    }
  }

  @spellings(query)
}

fn Speller.spellings(self, query: Query) -> List<Spelling> {
  claim is_spelling_of(result, @collection, query)
  claim every it in result { is_harmless(@collection, it.typed, it.used) }

  matching = @collection.matching()
  has_pin = @collection.pins.has(query.key())
  query.words.map(typed => {
    if has_pin or not may_correct(matching, typed) { return Spelling { typed, used: typed } }
    Spelling { typed, used: @used.get(typed) else panic("a speller is made for its searches") }
  })
}

fn may_correct(matching: Matching, word: Str) -> Bool {
  matching.typos and 5 <= word.size <= 30 and is_a_to_z(word) and not matching.literal.has(word)
}

const letters = "abcdefghijklmnopqrstuvwxyz"

// The words that are one slip away, and have the same first letter. Some come twice, and the word
// itself is among them.
fn slips_of(word: Str) -> List<Text> {
  var slips = List<Text>()
  for at in 1..=word.size {
    (start, rest) = (word[..at], word[at..])
    for letter in letters.chars { slips.push("{start}{letter}{rest}") }
    if rest.size >= 1 {
      slips.push("{start}{rest[1..]}")
      for letter in letters.chars { slips.push("{start}{letter}{rest[1..]}") }
    }

    if rest.size >= 2 { slips.push("{start}{rest[1..2]}{rest[..1]}{rest[2..]}") }
  }

  slips
}

// How many articles have each of some words, as spelled.
type Tally { words: Set<Text>, counts: List<Int>, collection: ProofOnly<Collection> }
  claim @counts.size == @words.size
  claim every place, count in @counts { count == articles_with(@collection, @words.key_at(place)) }

// Counts all that `related` gives for each of `typed`.
fn Tally.new(collection: Collection, typed: [Text], related: fn(Str) -> List<Text>) -> Tally {
  claim identical(result.collection, collection)

  var words = Set<Text>()
  for word in typed { words.extend(related(word)) }

  var counts = List.filled(words.size, 0)
  if not words.is_empty() {
    articles = collection.articles.all().to_list()
    for at, (_, article) in articles {
      invariant every i in 0..words.size {
        counts[i] == count_with(articles[..at], words.key_at(i))
      }

      found = article.mentions_among(words)
      spec earlier = counts
      for done, (place, _) in found {
        invariant every i, count in counts {
          count == earlier[i] + if any k in 0..done { found[k].0 == i } { 1 } else { 0 }
        }

        counts[place] += 1
      }
    }
  }

  Tally { words, counts, collection: proof_only(collection) }
}

fn Tally.count(self, word: Str) -> Int {
  claim result == articles_with(@collection, word)

  @counts[@words.position(word) else panic("a tally is made for its words")]
}

// Ties go alphabetically. Returns none if no article has any of them.
fn Tally.commonest(self, words: [Text]) -> Text? {
  claim match result {
    some(word) => is_commonest(@collection, word, words)
    none => every word in words { articles_with(@collection, word) == 0 }
  }

  words.filter(word => @count(word) > 0).min_by(word => (-@count(word), word[..]))
}
