// Ranks a collection's articles for a search. Customers' searches and previews both come through
// `rank`, which is given nothing but one collection's index and the words.
//
// The score is BM25, in whole points for each word, so that ties are exact and a score is exactly
// the sum of the parts that a preview shows.
import ./collection { Article, Collection, Mentions, Pins }
import ./index { Index, Posting }
import ./words { Query }

// An article that a search found. If it's pinned, `pin` is its place among the pins, from 0.
pub data Hit { article: Text, pin: Int?, score: Int }

// A word to look for, and how much it counts in this collection.
pub data Term { word: Text, weight: Int }

// One word of a search. `terms` has the word itself, and then its synonyms.
pub data Sought { word: Text, terms: List<Term> }

// `hits` has the best first.
pub data Ranking { collection: Collection, sought: List<Sought>, hits: List<Hit> }

// Positions count from 1. Returns none if the search didn't find the article.
pub fn Ranking.position(self, article: Str) -> Int? {
  (try @hits.find_where(hit => hit.article == article)) + 1
}

pub fn Ranking.pin_of(self, article: Str) -> Int? {
  for hit in @hits {
    if hit.pin is none or hit.article == article { return hit.pin }  // The pinned hits come first.
  }

  none
}

// How many results are on a page, unless the client asks for another number.
pub const page_size = 10

pub fn Ranking.first_page(self) -> List<Text> {
  @hits.first_items(page_size).map(hit => hit.article)
}

// A customer's search.
pub fn search(collection: Collection, query: Query) -> Ranking {
  rank(Index(collection, [query]), query)
}

// The index has to have been made for this query.
pub fn rank(index: Index, query: Query) -> Ranking {
  claim every i in 1..result.hits.size {
    spec (a, b) = (result.hits[i - 1], result.hits[i])
    not is_ahead(b.pin, b.score, b.article, a.pin, a.score, a.article)
  }

  sought = query.words.map(word => look_up(index, word))
  scores = scores_for(index, sought)
  pins: Pins = index.collection.pins.get(query.key()) else []
  var hits = List<Hit>()
  for at, (article, _) in index.articles {
    pin = pins.find_where(pinned => pinned == article)
    if scores[at] > 0 or pin is not none { hits.push(Hit { article, pin, score: scores[at] }) }
  }

  hits.sort_with(comes_before)
  Ranking { collection: copy index.collection, sought, hits }
}

// For each article, this is the sum of `Sought.points` over the words.
fn scores_for(index: Index, sought: [Sought]) -> List<Int> {
  var scores = List.filled(index.articles.size, 0)
  for word in sought {
    var best = List.filled(index.articles.size, 0)
    for term in word.terms {
      for Posting { article, mentions, length } in index.postings_of(term.word) {
        best[article] = max(best[article], points_for(term.weight, mentions, length))
      }
    }

    for at, points in best { scores[at] += points }
  }

  scores
}

// The order of results: pins in their order, then higher scores, then ids.
pub spec fn is_ahead(
  pin: Int?,
  score: Int,
  id: Str,
  other_pin: Int?,
  other_score: Int,
  other_id: Str,
) -> Bool {
  match (pin, other_pin) {
    (some(_), none) => true
    (none, some(_)) => false
    (some(place), some(other_place)) if place != other_place => place < other_place
    else => score > other_score or (score == other_score and id < other_id)
  }
}

// Ties go by id, which is the same in a preview as after its release. An order of arrival isn't.
pub fn comes_before(a: Hit, b: Hit) -> Bool {
  if a.pin != b.pin { return is_pinned_above(a.pin, b.pin) }
  if a.score != b.score { a.score > b.score } else { a.article < b.article }
}

pub fn is_pinned_above(pin: Int?, other: Int?) -> Bool {
  place = pin else return false
  place < (other else return true)
}

fn look_up(index: Index, word: Str) -> Sought {
  typed = weigh(index, word)
  var terms: List<Term> = [typed]
  for synonym in index.collection.synonyms_of(word) {
    // However rare a synonym is, it counts for at most half of the word that was typed.
    term = weigh(index, synonym)
    terms.push(Term { ..term, weight: min(term.weight, typed.weight).ceil_div(2) })
  }

  Sought { word, terms }
}

fn weigh(index: Index, word: Str) -> Term {
  Term { word, weight: rarity(index.postings_of(word).size, index.articles.size) }
}

// This is at least 1, even for a word that's in every article.
fn rarity(articles_with_word: Int, articles: Int) -> Int {
  odds = (F64(articles) + 1.0) / (F64(articles_with_word) + 0.5)
  (1000.0 * odds.ln()).ceil().to_int() else panic("a count's logarithm is small")
}

// A mention in the title counts as this many in the body.
const title_weight = 5

// BM25 compares an article's length with the average. A fixed length is used instead, so that an
// edit can't move the scores of searches that have none of its words.
const usual_length = 200

// Only the best of a word's terms counts, so an article gains nothing by listing synonyms.
pub fn Sought.points(self, article: Article) -> Int {
  var best = 0
  for term in @terms { best = max(best, term.points(article)) }
  best
}

pub fn Term.points(self, article: Article) -> Int {
  mentions = article.mentions.get(@word) else return 0
  points_for(@weight, mentions, article.word_count)
}

// This is weight * n * (k + 1) / (n + k * (1 - b + b * length / usual_length)), with k = 1.2 and
// b = 0.75. It rounds up, so that any mention finds the article.
fn points_for(weight: Int, mentions: Mentions, length: Int) -> Int {
  n = title_weight * Int(mentions.in_title) + Int(mentions.in_body)
  (weight * n * 22 * usual_length).ceil_div((10 * n + 3) * usual_length + 9 * length)
}
