// Lines up one search's two rankings word by word, once for all the articles that are explained.
import ./ranking { Ranking, Sought }

// How one side seeks a word. The last two leave out what the other side lacks, so that a change in
// an article's points can be traced through them, one cause at a time.
pub data Side {
  sought: Sought,
  shared_terms: Sought,  // without the synonyms that only this side has
  shared_forms: Sought,  // without such forms either, and weighed that way
}

pub data WordPair { before: Side, after: Side }

pub type Comparison {
  pub readonly before: read Ranking,
  pub readonly after: read Ranking,
  pub readonly words: List<WordPair>,
}

pub fn Comparison.new(before: Ranking, after: Ranking) -> Comparison {
  require before.sought.size == after.sought.size

  words = List.filled_by(before.sought.size, at => WordPair {
    before: side(before, before.sought[at], after, after.sought[at]),
    after: side(after, after.sought[at], before, before.sought[at]),
  })

  Comparison { before, after, words }
}

fn side(ranked: Ranking, sought: Sought, other: Ranking, other_sought: Sought) -> Side {
  shared_terms = in_common(sought, other_sought)
  has_same_forms = shared_terms.terms.all(term => {
    other_sought.terms.any(it => it.word == term.word and it.forms == term.forms)
  })

  shared_forms = if has_same_forms {
    shared_terms
  } else {
    in_common(ranked.narrowed(sought.word, other.collection.matching()), other_sought)
  }

  Side { sought, shared_terms, shared_forms }
}

// Keeps the terms that `other` has too, with their own forms and weights.
fn in_common(sought: Sought, other: Sought) -> Sought {
  terms = sought.terms.filter(term => other.terms.any(it => it.word == term.word))
  Sought { ..sought, terms }
}
