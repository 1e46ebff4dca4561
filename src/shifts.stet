// How one article's points for each word of a search would change, and why.
import ./collection { Collection }
import ./ranking { pin_in, points_in, Ranking, score_in, Sought }

pub table Cause | text: Str {
  added         | "it's new"
  removed       | "it was removed"
  edited        | "its text was edited"
  synonyms      | "the word's synonyms changed"
  rarity        | "the share of articles with the word changed"
}

// `synonym` is the word that earns the points, or used to, if that isn't the one that was typed.
pub data WordShift { word: Text, before: Int, after: Int, cause: Cause, synonym: Text? }

pub fn WordShift.gain(self) -> Int { @after - @before }

// `words` has one for each word of the search.
pub data Shift { article: Text, pin_before: Int?, pin_after: Int?, words: List<WordShift> }

pub fn Shift.new(before: Ranking, after: Ranking, article: Str) -> Shift {
  require before.sought.size == after.sought.size
  claim result.article == article and result.words.size == before.sought.size

  // An explanation starts from the very pins and scores that put the results in order.
  claim result.pin_before == pin_in(before.collection, before.pins, article)
    and result.pin_after == pin_in(after.collection, after.pins, article)

  claim result.words.sum(it => it.before) == score_in(before.collection, before.sought, article)
    and result.words.sum(it => it.after) == score_in(after.collection, after.sought, article)

  Shift {
    article,
    pin_before: before.pin_of(article),
    pin_after: after.pin_of(article),
    words: List.filled_by(before.sought.size, at => word_shift(before, after, article, at)),
  }
}

fn word_shift(before: Ranking, after: Ranking, article: Str, at: Int) -> WordShift {
  require 0 <= at < before.sought.size and at < after.sought.size
  claim result.word == after.sought[at].word
  claim result.before == points_in(before.collection, before.sought[at], article)
    and result.after == points_in(after.collection, after.sought[at], article)

  (old_sought, new_sought) = (before.sought[at], after.sought[at])
  was = earned(before.collection, article, old_sought)
  now = earned(after.collection, article, new_sought)

  // The new text under the old weights tells an edit's share of the change from the rest.
  halfway = earned(after.collection, article, old_sought)
  cause: Cause = if not before.collection.articles.has(article) {
    :added
  } else if not after.collection.articles.has(article) {
    :removed
  } else if (halfway.points - was.points).abs() > (now.points - halfway.points).abs() {
    :edited
  } else if now.needs_term_missing_from(old_sought) or halfway.needs_term_missing_from(new_sought) {
    :synonyms
  } else {
    :rarity
  }

  word = new_sought.word
  term = now.term else was.term
  synonym = if term == some(word) { none } else { term }
  WordShift { word, before: was.points, after: now.points, cause, synonym }
}

// An article's points for one word of a search, and the term that they're for.
data Earned { points: Int = 0, term: Text? = none }

fn earned(collection: Collection, id: Str, sought: Sought) -> Earned {
  claim result.points == points_in(collection, sought, id)

  found = collection.articles.read(id, article => {
    points = sought.points(article)
    best = sought.terms.first_where(term => points > 0 and term.points(article) == points)
    Earned { points, term: best?.word }
  })

  found else Earned {}
}

fn Earned.needs_term_missing_from(self, sought: Sought) -> Bool {
  @term is some(word) and not sought.terms.any(term => term.word == word)
}
