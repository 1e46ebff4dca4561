// Lines up one search's two rankings word by word, once for all the articles that are explained.
import ./ranking { points_in, Ranking, score_in, Sought }
import ./spelling { Spelling }

// How one side seeks a word. The last two leave out what the other side lacks, so that a change in
// an article's points can be traced through them, one cause at a time.
pub data Side {
  sought: Sought,
  shared_terms: Sought,  // without the synonyms that only this side has
  shared_forms: Sought,  // without such forms either, and weighed that way
}

pub data WordPair { typed: Text, before: Side, after: Side }

// Whether its correction appears, changes or goes.
pub fn WordPair.is_respelled(self) -> Bool { @before.sought.word != @after.sought.word }

pub type Comparison {
  pub readonly before: read Ranking,
  pub readonly after: read Ranking,
  pub readonly words: List<WordPair>,
}
  claim @words.size == @before.spellings.size and @words.size == @after.spellings.size
  claim every at, pair in @words { pair.typed == @after.spellings[at].typed }
  claim lines_up(@words.map(pair => pair.before.sought), @before, @after)
  claim lines_up(@words.map(pair => pair.after.sought), @after, @before)

// The points that an article gets in `ranked` for the typed word at this place.
pub spec fn points_on(at: Int, ranked: Ranking, other: Ranking, id: Str) -> Int {
  opaque
  place = ranked.sought.find_where(it => credited(it.word, ranked.spellings, other.spellings) == at)
    else return 0
  points_in(ranked.collection, ranked.sought[place], id)
}

// Whether each typed word has its own points, and together they have all of a score, just once.
pub spec fn lines_up(words: [Sought], ranked: Ranking, other: Ranking) -> Bool {
  every id: Text {
    score_in(ranked.collection, words, id) == score_in(ranked.collection, ranked.sought, id)
      and every at, word in words {
        points_in(ranked.collection, word, id) == points_on(at, ranked, other, id)
      }
  }
}

pub fn Comparison.new(before: Ranking, after: Ranking) -> Comparison {
  require before.spellings.size == after.spellings.size
  claim identical(result.before, before) and identical(result.after, after)

  (was, now) = (by_typed_word(before, after), by_typed_word(after, before))
  words = List.filled_by(after.spellings.size, at => WordPair {
    typed: after.spellings[at].typed,
    before: side(before, was[at], after, now[at]),
    after: side(after, now[at], before, was[at]),
  })

  Comparison { before, after, words }
}

// What's sought for each typed word. If several come to the same word, it counts just once, so all
// but one of them have no terms.
fn by_typed_word(ranked: Ranking, other: Ranking) -> List<Sought> {
  claim result.size == ranked.spellings.size
  claim lines_up(result, ranked, other)

  var lined_up = ranked.spellings.map(it => Sought { word: it.used, terms: [] })
  for done, sought in ranked.sought {
    invariant every at, it in lined_up {
      it.terms.is_empty() or any k in 0..done {
        credited(ranked.sought[k].word, ranked.spellings, other.spellings) == at
      }
    }

    invariant every k in 0..done {
      credited(ranked.sought[k].word, ranked.spellings, other.spellings) is some(at)
        and lined_up[at] == ranked.sought[k]
    }

    invariant every id: Text {
      score_in(ranked.collection, lined_up, id)
        == score_in(ranked.collection, ranked.sought[..done], id)
    }

    place = credited(sought.word, ranked.spellings, other.spellings)
      else panic("a word that's sought comes from one that was typed")
    lined_up[place] = sought
  }

  lined_up
}

// Which of the typed words that come to `word` gets its points. The order of choice keeps them from
// passing to or from a word whose correction is the same on both sides.
fn credited(word: Str, spellings: [Spelling], others: [Spelling]) -> Int? {
  claim if result is some(at) { 0 <= at < spellings.size and spellings[at].used == word }

  spellings.find_where(it => it.used == word and it.typed == word)
    else spellings.find_where(it => it.used == word and others.has(it))
    else spellings.find_where(it => it.used == word)
}

fn side(ranked: Ranking, sought: Sought, other: Ranking, other_sought: Sought) -> Side {
  claim result.sought == sought

  shared_terms = in_common(sought, other_sought)
  has_same_forms = shared_terms.terms.all(term => {
    other_sought.terms.any(it => it.word == term.word and it.forms == term.forms)
  })

  shared_forms = if has_same_forms {
    shared_terms
  } else {
    in_common(ranked.narrowed(sought.word, other.collection.matching()), other_sought)
  }

  Side { sought, shared_terms, shared_forms }
}

// Keeps the terms that `other` has too, with their own forms and weights.
fn in_common(sought: Sought, other: Sought) -> Sought {
  terms = sought.terms.filter(term => other.terms.any(it => it.word == term.word))
  Sought { ..sought, terms }
}
