// Lists the articles that rise or fall in a search, each with its reasons.
import json { Json }
import ./ranking { Ranking }
import ./reasons { own_reasons, Reason, reasons_against }
import ./shifts { Shift }

pub type Direction = rises | falls

// A position is none if the search doesn't find the article. `summary` gives the first reason.
pub data Move {
  article: Text,
  direction: Direction,
  from: Int?,
  to: Int?,
  summary: Text,
  reasons: List<Reason>,
}

pub Move is Json { writes_null = true }

// An article may pass thousands of others, so only the highest of them are explained.
const max_reasons = 10

// Covers the articles on either first page, and `watched` wherever it is.
pub fn moves_between(before: Ranking, after: Ranking, watched: Str?) -> List<Move> {
  var articles = Set.of(after.first_page() + before.first_page())
  if watched is some(article) { articles.add(article) }

  (old_positions, new_positions) = (positions_in(before), positions_in(after))
  var moves = List<Move>()
  for article in articles {
    (from, to) = (old_positions.get(article), new_positions.get(article))
    if from == to { continue }

    has_risen = is_higher(to, from)
    own = Shift(before, after, article)
    why = match (from, to) {
      (some(was), some(now)) => {
        // Its rivals are above it on one side and not on the other.
        rivals = if has_risen {
          before.hits[..was - 1].filter(hit => is_higher(now, new_positions.get(hit.article)))
        } else {
          after.hits[..now - 1].filter(hit => is_higher(was, old_positions.get(hit.article)))
        }

        rivals.first_items(max_reasons).flat_map(rival => {
          reasons_against(own, Shift(before, after, rival.article), has_risen)
        })
      }
      else => own_reasons(own)
    }

    first = why.first() else panic("nothing moves unless a pin or a word's points change")
    moves.push(Move {
      article,
      direction: if has_risen { :rises } else { :falls },
      from,
      to,
      summary: "{headline(from, to)}. {first.sentence(article)}",
      reasons: why.first_items(max_reasons),
    })
  }

  moves
}

fn positions_in(ranked: Ranking) -> Map<Text, Int> {
  var positions = Map<Text, Int>()
  for at, hit in ranked.hits { positions[hit.article] = at + 1 }
  positions
}

fn is_higher(position: Int?, other: Int?) -> Bool {
  (position else return false) < (other else return true)
}

fn headline(from: Int?, to: Int?) -> Text {
  match (from, to) {
    (some(was), some(now)) => "{if now < was { "Rises" } else { "Falls" }} from {was} to {now}"
    (none, some(now)) => "Enters at {now}"
    (_, none) => "Leaves the results"
  }
}
