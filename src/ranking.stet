// Ranks a collection's articles for a search. Customers' searches and previews both come through
// `rank`, which is given nothing but one collection's index and the words.
//
// The score is BM25, in whole points for each word, so that ties are exact and a score is exactly
// the sum of the parts that a preview shows.
import ./collection { Article, Collection, Mentions, Pins }
import ./index { Index }
import ./matching { Matching }
import ./spelling { corrected, corrections_are_final, is_spelling_of, spell, Speller, Spelling }
import ./words { Query }

// An article that a search found. If it's pinned, `pin` is its place among the pins, from 0.
pub data Hit { article: Text, pin: Int?, score: Int }

// A word to look for, the words that match it, and how much they count in this collection.
pub data Term { word: Text, forms: List<Text>, weight: Int }

// A term matches only itself until forms are switched on, and a literal word never matches another.
spec fn Term.keeps_to(self, collection: Collection) -> Bool {
  setting = collection.settings.row("all") else return @forms == [@word]
  setting.allows(@word, @forms)
}

// One word of a corrected search. `terms` has the word itself, and then its synonyms.
pub data Sought { word: Text, terms: List<Term> }

pub type Ranking {
  pub readonly collection: Collection,
  pub readonly spellings: List<Spelling>,  // for each typed word
  pub readonly sought: List<Sought>,       // for each different word that those come to
  pub readonly pins: Pins,
  pub readonly hits: List<Hit>,
  index: Index,
}
  // The hits are just the articles that are pinned or have points, and a score is the sum of the
  // points that a preview shows for each word.
  claim every hit in @hits {
    hit.pin == pin_in(@collection, @pins, hit.article)
      and hit.score == score_in(@collection, @sought, hit.article)
      and (hit.score > 0 or hit.pin is not none)
  }
  claim every id: Text {
    if score_in(@collection, @sought, id) > 0 or pin_in(@collection, @pins, id) is not none {
      any hit in @hits { hit.article == id }
    }
  }
  claim is_in_order(@hits)
  claim @sought.all_distinct(it => it.word)

// Each article comes once, with the best first.
pub spec fn is_in_order(hits: [Hit]) -> Bool {
  every j, b in hits {
    every i in 0..j {
      spec a = hits[i]
      a.article != b.article and is_ahead(a.pin, a.score, a.article, b.pin, b.score, b.article)
    }
  }
}

pub spec fn pin_in(collection: Collection, pins: Pins, id: Str) -> Int? {
  if collection.articles.row(id) is none { none } else { pins.find_where(pinned => pinned == id) }
}

pub spec fn points_in(collection: Collection, word: Sought, id: Str) -> Int {
  article = collection.articles.row(id) else return 0
  best_points(word.terms, article)
}

pub spec fn score_in(collection: Collection, sought: [Sought], id: Str) -> Int {
  opaque
  sought.sum(word => points_in(collection, word, id))
}

// Positions count from 1. Returns none if the search didn't find the article.
pub fn Ranking.position(self, article: Str) -> Int? {
  (try @hits.find_where(hit => hit.article == article)) + 1
}

pub fn Ranking.pin_of(self, article: Str) -> Int? {
  claim result == pin_in(@collection, @pins, article)

  place = try @pins.find_where(pinned => pinned == article)
  if @collection.articles.has(article) { place } else { none }
}

// How many results are on a page, unless the client asks for another number.
pub const page_size = 10

pub fn Ranking.first_page(self) -> List<Text> {
  @hits.first_items(page_size).map(hit => hit.article)
}

// A customer's search.
pub fn search(collection: Collection, query: Query) -> Ranking {
  claim is_spelling_of(result.spellings, collection, query)

  claim every it in result.sought {
    every term in it.terms { term.keeps_to(collection) }
  }

  spellings = spell(collection, query)
  rank(Index(collection, [corrected(spellings)]), spellings)
}

// A corrected search gives exactly the results of typing the corrected words.
pub proof fn is_as_though_typed(collection: Collection, text: Str) {
  claim if search(collection, Query(text)) returns found {
    if search(collection, corrected(found.spellings)) returns retyped { retyped.hits == found.hits }
  }

  if Query(text) returns query { corrections_are_final(collection, query) }
}

// One collection, read once for many searches.
pub type Searcher { speller: Speller, pub readonly index: Index }
  claim identical(@speller.collection, @index.collection)

pub fn Searcher.new(collection: Collection, queries: [Query]) -> Searcher {
  claim identical(result.index.collection, collection)

  speller = Speller(collection, queries)
  index = Index(collection, queries.map(query => corrected(speller.spell(query))))
  Searcher { speller, index }
}

// The searcher has to have been made for this query.
pub fn Searcher.search(self, query: Query) -> Ranking {
  claim if search(@index.collection, query) returns found { identical(result, found) }

  spellings = @speller.spell(query)
  rank(@index.only(corrected(spellings)), spellings)
}

// The index has to have been made for the corrected search.
fn rank(take index: Index, spellings: [Spelling]) -> Ranking {
  spec collection = (old index).collection
  spec searched = corrected(spellings)
  claim identical(result.collection, collection)
  claim result.spellings == spellings
  claim result.pins == (collection.pins.row(searched.key()) else [])
  claim result.sought.size == searched.words.size
  claim every at, word in searched.words {
    result.sought[at].word == word
      and result.sought[at].terms.map(term => term.word) == [word] + collection.synonyms_of(word)
  }

  claim every it in result.sought {
    every term in it.terms { term.keeps_to(collection) }
  }

  query = corrected(spellings)
  sought = query.words.map(word => look_up(index, word))
  pins: Pins = index.collection.pins.get(query.key()) else []
  hits = in_order(hits_for(index, sought, pins))
  Ranking { collection: copy index.collection, spellings, sought, pins, hits, index }
}

fn in_order(take hits: List<Hit>) -> List<Hit> {
  proved require hits.all_distinct(hit => hit.article)
  claim is_permutation(result, old hits)
  claim is_in_order(result)

  hits.sort_with(comes_before)
  hits
}

fn hits_for(index: Index, sought: [Sought], pins: Pins) -> List<Hit> {
  claim every hit in result {
    hit.pin == pin_in(index.collection, pins, hit.article)
      and hit.score == score_in(index.collection, sought, hit.article)
      and (hit.score > 0 or hit.pin is not none)
  }

  claim every id: Text {
    if score_in(index.collection, sought, id) > 0
        or pin_in(index.collection, pins, id) is not none {
      any hit in result { hit.article == id }
    }
  }

  claim result.all_distinct(hit => hit.article)

  scores = scores_for(index, sought)
  prove every at, score in scores {
    score == score_in(index.collection, sought, index.articles[at].0)
  }

  var hits = List<Hit>()
  for at, (article, _) in index.articles {
    invariant every i in 0..at {
      spec id = index.articles[i].0
      if scores[i] > 0 or pin_in(index.collection, pins, id) is not none {
        any hit in hits { hit.article == id }
      }
    }

    invariant every hit in hits {
      any i in 0..at { hit.article == index.articles[i].0 }
    }

    pin = pins.find_where(pinned => pinned == article)
    if scores[at] > 0 or pin is not none { hits.push(Hit { article, pin, score: scores[at] }) }
  }

  hits
}

fn scores_for(index: Index, sought: [Sought]) -> List<Int> {
  claim result.size == index.articles.size
  claim every at, score in result { score == total_points(sought, index.articles[at].1) }

  var scores = List.filled(index.articles.size, 0)
  for done, word in sought {
    // Going word by word through the index adds up to what each article earns on its own.
    invariant every i, score in scores {
      score == total_points(sought[..done], index.articles[i].1)
    }

    best = best_for(index, word.terms)
    for at, points in best { scores[at] += points }
  }

  scores
}

// Each article's points for one word of a search.
fn best_for(index: Index, terms: [Term]) -> List<Int> {
  claim result.size == index.articles.size
  claim every at, points in result { points == best_points(terms, index.articles[at].1) }

  var best = List.filled(index.articles.size, 0)
  for term in terms {
    spec earlier = best
    for at, mentions in index.mentions_of(term.forms) {
      invariant every i, points in best {
        points
          == if i < at {
            max(earlier[i], term_points(term, index.articles[i].1))
          } else {
            earlier[i]
          }
      }

      if mentions == Mentions {} { continue }
      best[at] = max(best[at], points_for(term.weight, mentions, index.articles[at].1.word_count))
    }
  }

  best
}

// The order of results: pins in their order, then higher scores, then ids.
pub spec fn is_ahead(
  pin: Int?,
  score: Int,
  id: Str,
  other_pin: Int?,
  other_score: Int,
  other_id: Str,
) -> Bool {
  match (pin, other_pin) {
    (some(_), none) => true
    (none, some(_)) => false
    (some(place), some(other_place)) if place != other_place => place < other_place
    else => score > other_score or (score == other_score and id < other_id)
  }
}

// Ties go by id, which is the same in a preview as after its release. An order of arrival isn't.
pub fn comes_before(a: Hit, b: Hit) -> Bool {
  if a.pin != b.pin { return is_pinned_above(a.pin, b.pin) }
  if a.score != b.score { a.score > b.score } else { a.article < b.article }
}

pub fn is_pinned_above(pin: Int?, other: Int?) -> Bool {
  place = pin else return false
  place < (other else return true)
}

// How one of its words would be sought if it matched only the forms that `other` allows too.
pub fn Ranking.narrowed(self, word: Str, other: Matching) -> Sought { look_up(@index, word, other) }

fn look_up(index: Index, word: Str, narrower: read Matching? = none) -> Sought {
  claim result.word == word
  claim result.terms.map(term => term.word) == [result.word] + index.collection.synonyms_of(word)
  claim if narrower is none {
    every term in result.terms { term.keeps_to(index.collection) }
  }

  typed = weigh(index, word, narrower)
  var terms: List<Term> = [typed]
  for synonym in index.collection.synonyms_of(word) {
    // However rare a synonym is, it counts for at most half of the word that was typed.
    term = weigh(index, synonym, narrower)
    terms.push(Term { ..term, weight: min(term.weight, typed.weight).ceil_div(2) })
  }

  Sought { word, terms }
}

fn weigh(index: Index, word: Str, narrower: read Matching?) -> Term {
  claim result.word == word
  claim if narrower is none { result.keeps_to(index.collection) }

  var forms = index.collection.matching().forms_of(word)
  if narrower is some(other) {
    allowed = other.forms_of(word)
    forms.retain(form => allowed.has(form))
  }

  weight = rarity(index.articles_with(forms), index.articles.size)
  Term { word, forms, weight }
}

// This is at least 1, even for a word that's in every article.
fn rarity(articles_with_word: Int, articles: Int) -> Int {
  odds = (F64(articles) + 1.0) / (F64(articles_with_word) + 0.5)
  (1000.0 * odds.ln()).ceil().to_int() else panic("a count's logarithm is small")
}

// A mention in the title counts as this many in the body.
const title_weight = 5

// BM25 compares an article's length with the average. A fixed length is used instead, so that an
// edit can't move the scores of searches that have none of its words.
const usual_length = 200

// README.md's formula, with both sides of the fraction multiplied by 2,000.
spec fn bm25(weight: Int, in_title: Int, in_body: Int, length: Size) -> Int {
  opaque
  n = 5 * in_title + in_body
  (weight * n * 4400).ceil_div(2000 * n + 600 + 9 * length)
}

spec fn term_points(term: Term, article: Article) -> Int {
  bm25(term.weight, article.in_title(term.forms), article.in_body(term.forms), article.word_count)
}

pub spec fn best_points(terms: [Term], article: Article) -> Int {
  claim result >= 0

  last = terms.last() else return 0
  max(best_points(terms[..terms.size - 1], article), term_points(last, article))
}

spec fn total_points(sought: [Sought], article: Article) -> Int {
  sought.sum(word => best_points(word.terms, article))
}

// Only the best of a word's terms counts, so an article gains nothing by listing synonyms.
pub fn Sought.points(self, article: Article) -> Int {
  claim result == best_points(@terms, article)

  var best = 0
  for term in @terms { best = max(best, term.points(article)) }
  best
}

pub fn Term.points(self, article: Article) -> Int {
  points_for(@weight, article.mentions_of(@forms), article.word_count)
}

// This is weight * n * (k + 1) / (n + k * (1 - b + b * length / usual_length)), with k = 1.2 and
// b = 0.75. It rounds up, so that any mention finds the article.
fn points_for(weight: Int, mentions: Mentions, length: Size) -> Int {
  claim result == bm25(weight, mentions.in_title, mentions.in_body, length)

  n = title_weight * Int(mentions.in_title) + Int(mentions.in_body)
  (weight * n * 22 * usual_length).ceil_div((10 * n + 3) * usual_length + 9 * length)
}
