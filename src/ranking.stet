// Ranks a collection's articles for a search. Customers' searches and previews both come through
// `rank`, which is given nothing but the collection and the words.
//
// The score is BM25, in whole points for each word, so that ties are exact and a score is exactly
// the sum of the parts that a preview shows.
import ./collection { Article, Collection, Mentions, Pins }
import ./words { Query }

// An article that a search found. If it's pinned, `pin` is its place among the pins, from 0.
pub data Hit { article: Text, pin: Int?, score: Int }

// A word to look for, and how much it counts in this collection.
pub data Term { word: Text, articles_with_word: Int, weight: Int }

// One word of a search. `terms` has the word itself, and then its synonyms.
pub data Sought { word: Text, terms: List<Term> }

// `hits` has the best first.
pub data Ranking { collection: read Collection, sought: List<Sought>, hits: List<Hit> }

// Positions count from 1. Returns none if the search didn't find the article.
pub fn Ranking.position(self, article: Str) -> Int? {
  (try @hits.find_where(hit => hit.article == article)) + 1
}

pub fn Ranking.pin_of(self, article: Str) -> Int? {
  for hit in @hits {
    if hit.pin is none or hit.article == article { return hit.pin }  // The pinned hits come first.
  }

  none
}

// How many results are on a page, unless the client asks for another number.
pub const page_size = 10

pub fn Ranking.first_page(self) -> List<Text> {
  @hits.first_items(page_size).map(hit => hit.article)
}

pub fn rank(collection: Collection, query: Query) -> Ranking {
  from collection

  sought = query.words.map(word => look_up(collection, word))
  pins: Pins = collection.pins.get(query.key()) else []
  var hits = List<Hit>()
  for row in collection.articles.all() {
    score = sought.sum(word => word.points(row.value()))
    pin = pins.find_where(pinned => pinned == row.key())
    if score > 0 or pin is not none { hits.push(Hit { article: row.key(), pin, score }) }
  }

  hits.sort_with(comes_before)
  Ranking { collection, sought, hits }
}

// Ties go by id, which is the same in a preview as after its release. An order of arrival isn't.
pub fn comes_before(a: Hit, b: Hit) -> Bool {
  if a.pin != b.pin { return is_pinned_above(a.pin, b.pin) }
  if a.score != b.score { a.score > b.score } else { a.article < b.article }
}

pub fn is_pinned_above(pin: Int?, other: Int?) -> Bool {
  place = pin else return false
  place < (other else return true)
}

fn look_up(collection: Collection, word: Str) -> Sought {
  typed = weigh(collection, word)
  var terms: List<Term> = [typed]
  for synonym in collection.synonyms.get(word) else [] {
    // However rare a synonym is, it counts for at most half of the word that was typed.
    term = weigh(collection, synonym)
    terms.push(Term { ..term, weight: min(term.weight, typed.weight).ceil_div(2) })
  }

  Sought { word, terms }
}

fn weigh(collection: Collection, word: Str) -> Term {
  var articles_with_word = 0
  for row in collection.articles.all() {
    if row.value().mentions.has(word) { articles_with_word += 1 }
  }

  Term { word, articles_with_word, weight: rarity(articles_with_word, collection.articles.size()) }
}

// This is at least 1, even for a word that's in every article.
fn rarity(articles_with_word: Int, articles: Int) -> Int {
  odds = (F64(articles) + 1.0) / (F64(articles_with_word) + 0.5)
  (1000.0 * odds.ln()).ceil().to_int() else panic("a count's logarithm is small")
}

// A mention in the title counts as this many in the body.
const title_weight = 5

// BM25 compares an article's length with the average. A fixed length is used instead, so that an
// edit can't move the scores of searches that have none of its words.
const usual_length = 200

// Only the best of a word's terms counts, so an article gains nothing by listing synonyms.
pub fn Sought.points(self, article: Article) -> Int {
  var best = 0
  for term in @terms { best = max(best, term.points(article)) }
  best
}

pub fn Term.points(self, article: Article) -> Int {
  mentions = article.mentions.get(@word) else return 0
  points_for(@weight, mentions, article.word_count)
}

// This is weight * n * (k + 1) / (n + k * (1 - b + b * length / usual_length)), with k = 1.2 and
// b = 0.75. It rounds up, so that any mention finds the article.
fn points_for(weight: Int, mentions: Mentions, length: Int) -> Int {
  n = title_weight * Int(mentions.in_title) + Int(mentions.in_body)
  (weight * n * 22 * usual_length).ceil_div((10 * n + 3) * usual_length + 9 * length)
}
