// Lists the articles that rise or fall in a search, each with its reasons.
import json { Json }
import ./comparison { Comparison, WordPair }
import ./ranking { Hit, is_in_order, Ranking }
import ./reasons { own_reasons, Reason, reasons_against }
import ./shifts { Shift }

pub type Direction = rises | falls

// A position is none if the search doesn't find the article. `summary` gives the first reason.
pub data Move {
  article: Text,
  direction: Direction,
  from: Int?,
  to: Int?,
  summary: Text,
  reasons: List<Reason>,
}

pub Move is Json { writes_null = true }

// An article may pass thousands of others, so only the highest of them are explained.
const max_reasons = 10

// Covers the articles on either first page, and `watched` wherever it is.
pub fn moves_between(before: Ranking, after: Ranking, watched: Str?) -> List<Move> {
  claim explains_all(result, before, after, watched)

  articles = covered(before, after, watched)
  (old_positions, new_positions) = (Positions(before), Positions(after))
  compared = Comparison(before, after)
  var moves = List<Move>()
  for at, article in articles {
    invariant every move in moves { is_explained(move, before, after) }
    invariant every i in 0..at {
      before.position(articles[i]) == after.position(articles[i])
        or any move in moves { move.article == articles[i] }
    }

    (from, to) = (old_positions.of(article), new_positions.of(article))
    prove from == before.position(article) and to == after.position(article)
    if from == to { continue }

    why = match (from, to) {
      (some(was), some(now)) => {
        rivals = if now < was {
          rivals_of(was, before.hits, now, new_positions)
        } else {
          rivals_of(now, after.hits, was, old_positions)
        }

        reasons_for_passing(compared, was, now, rivals)
      }
      else => reasons_for_entering_or_leaving(compared, article)
    }

    moves.push(explained(article, from, to, why, compared.words))
  }

  moves
}

// Whether every move is listed, and each is true.
pub spec fn explains_all(moves: [Move], before: Ranking, after: Ranking, watched: Str?) -> Bool {
  opaque
  (every article: Text {
    if is_covered(before, after, watched, article)
        and before.position(article) != after.position(article) {
      any move in moves { move.article == article }
    }
  }) and every move in moves { is_explained(move, before, after) }
}

spec fn is_covered(before: Ranking, after: Ranking, watched: Str?, article: Str) -> Bool {
  is_above(before.hits, article, 11)
    or is_above(after.hits, article, 11)
    or watched == some(article)
}

fn covered(before: Ranking, after: Ranking, watched: Str?) -> List<Text> {
  claim every article: Text {
    if is_covered(before, after, watched, article) { result.has(article) }
  }

  var articles = Set.of(after.first_page() + before.first_page())
  if watched is some(article) { articles.add(article) }
  articles.keys()
}

spec fn is_explained(move: Move, before: Ranking, after: Ranking) -> Bool {
  move.from == before.position(move.article)
    and move.to == after.position(move.article)
    and move.from != move.to
    and (move.direction is :rises) == match (move.from, move.to) {
      (some(was), some(now)) => now < was
      (_, now) => now is not none
    }
    and 1 <= move.reasons.size <= 10
    and every reason in move.reasons {
      reason.is_true_of(move.article, before, after)
        and if move.from is some(was) and move.to is some(now) {
          explains_passing(reason, before, after, was, now)
        }
    }
}

// Whether it names an article that really changed places with the one that went from `was` to
// `now`.
spec fn explains_passing(
  reason: Reason,
  before: Ranking,
  after: Ranking,
  was: Int,
  now: Int,
) -> Bool {
  reason.rival() is some(rival)
    and is_above(before.hits, rival, was) == (now < was)
    and is_above(after.hits, rival, now) == (now > was)
    and reason.goes_with(now < was)
}

fn explained(article: Str, from: Int?, to: Int?, why: [Reason], words: [WordPair]) -> Move {
  // A reason is found for every move, so a preview never panics for want of one.
  proved require not why.is_empty()

  reasons = why.first_items(max_reasons)
  Move {
    article,
    direction: if is_higher(to, from) { :rises } else { :falls },
    from,
    to,
    summary: "{headline(from, to)}. {why[0].sentence(article)}{respellings(reasons, words)}",
    reasons,
  }
}

// Says what was searched for on each side, where that differs for a word that the reasons name. A
// pin is for the whole corrected search, so it counts as naming them all.
fn respellings(reasons: [Reason], words: [WordPair]) -> Text {
  var text = ""
  for pair in words {
    is_named = reasons.any(reason => match reason {
      :word(why) => why.word == pair.typed
      :pin(_) => true
    })

    if is_named and pair.is_respelled() {
      (was, now) = (pair.before.sought.word, pair.after.sought.word)
      text.add(" '{pair.typed}' was searched for as '{was}', and now as '{now}'.")
    }
  }

  text
}

fn reasons_for_entering_or_leaving(compared: Comparison, article: Str) -> List<Reason> {
  spec before = compared.before
  spec after = compared.after
  claim if is_among(before.hits, article) != is_among(after.hits, article) { not result.is_empty() }
  claim every reason in result { reason.is_true_of(article, before, after) }

  own_reasons(Shift(compared, article))
}

fn reasons_for_passing(compared: Comparison, was: Int, now: Int, rivals: [Hit]) -> List<Reason> {
  spec before = compared.before
  spec after = compared.after
  proved require 1 <= was <= before.hits.size and 1 <= now <= after.hits.size
  proved require before.hits[was - 1].article == after.hits[now - 1].article
  proved require not rivals.is_empty() and was != now
  proved require every rival in rivals {
    is_above(before.hits, rival.article, was) == (now < was)
      and is_above(after.hits, rival.article, now) == (now > was)
  }

  claim not result.is_empty()
  claim every reason in result {
    reason.is_true_of(before.hits[was - 1].article, before, after)
      and explains_passing(reason, before, after, was, now)
  }

  own = Shift(compared, compared.before.hits[was - 1].article)
  var reasons = List<Reason>()
  for at, rival in rivals.first_items(max_reasons) {
    invariant reasons.size >= at

    reasons.append(reasons_against(own, Shift(compared, rival.article), now < was))
  }

  reasons
}

spec fn is_among(hits: [Hit], article: Str) -> Bool {
  any hit in hits { hit.article == article }
}

spec fn is_above(hits: [Hit], article: Str, position: Int) -> Bool {
  any at, hit in hits { at + 1 < position and hit.article == article }
}

// An article is at position `low` in `hits`, and at `high` on the other side. Its rivals are above
// it here and not there.
fn rivals_of(low: Int, hits: [Hit], high: Int, other: Positions) -> List<Hit> {
  proved require 1 <= high < low <= hits.size and high <= other.hits.size and is_in_order(hits)
  claim every rival in result {
    is_above(hits, rival.article, low) and not is_above(other.hits, rival.article, high)
  }

  // More articles are above it here than there's room for there.
  claim not result.is_empty()

  rivals = hits[..low - 1].filter(hit => not is_higher(other.of(hit.article), high))
  prove not rivals.is_empty() by {
    if rivals.is_empty() {
      pigeonhole_in_range(hits[..low - 1], hit => other.of(hit.article) else 0, 1, high)
    }
  }

  rivals
}

// Each hit's position, from 1.
type Positions { by_article: Map<Text, Int>, hits: ProofOnly<List<Hit>> }
  claim every at, hit in @hits { @by_article.get(hit.article) == at + 1 }
  claim every article, position in @by_article {
    1 <= position <= @hits.size and @hits[position - 1].article == article
  }

fn Positions.new(ranked: Ranking) -> Positions {
  claim result.hits == ranked.hits

  var by_article = Map<Text, Int>()
  for at, hit in ranked.hits { by_article[hit.article] = at + 1 }
  Positions { by_article, hits: proof_only(ranked.hits) }
}

fn Positions.of(self, article: Str) -> Int? { @by_article.get(article) }

fn is_higher(position: Int?, other: Int?) -> Bool {
  (position else return false) < (other else return true)
}

fn headline(from: Int?, to: Int?) -> Text {
  match (from, to) {
    (some(was), some(now)) => "{if now < was { "Rises" } else { "Falls" }} from {was} to {now}"
    (none, some(now)) => "Enters at {now}"
    (_, none) => "Leaves the results"
  }
}
