// How one article's points for each word of a search would change, and why.
import ./collection { Collection }
import ./ranking { pin_in, points_in, Ranking, score_in, Sought }

pub table Cause | text: Str {
  added         | "it's new"
  removed       | "it was removed"
  edited        | "its text was edited"
  synonyms      | "the word's synonyms changed"
  rarity        | "the share of articles with the word changed"
}

// `synonym` is the word that earns a gain, or that earned what's lost, if it isn't the typed one.
pub data WordShift { word: Text, before: Int, after: Int, cause: Cause, synonym: Text? }

pub fn WordShift.gain(self) -> Int { @after - @before }

// `words` has one for each word of the search.
pub data Shift { article: Text, pin_before: Int?, pin_after: Int?, words: List<WordShift> }

// Whether it has the article's real pins, and its real points for each word of the search.
pub spec fn Shift.is_true_of(self, before: Ranking, after: Ranking) -> Bool {
  @pin_before == pin_in(before.collection, before.pins, @article)
    and @pin_after == pin_in(after.collection, after.pins, @article)
    and @words.size == before.sought.size
    and @words.size == after.sought.size
    and every at, it in @words {
      it.word == after.sought[at].word
        and it.before == points_in(before.collection, before.sought[at], @article)
        and it.after == points_in(after.collection, after.sought[at], @article)
    }
}

pub fn Shift.new(before: Ranking, after: Ranking, article: Str) -> Shift {
  require before.sought.size == after.sought.size
  claim result.article == article

  // An explanation starts from the very pins and scores that put the results in order.
  claim result.is_true_of(before, after)
  claim result.words.sum(it => it.before) == score_in(before.collection, before.sought, article)
    and result.words.sum(it => it.after) == score_in(after.collection, after.sought, article)

  Shift {
    article,
    pin_before: before.pin_of(article),
    pin_after: after.pin_of(article),
    words: List.filled_by(before.sought.size, at => word_shift(before, after, article, at)),
  }
}

fn word_shift(before: Ranking, after: Ranking, article: Str, at: Int) -> WordShift {
  require 0 <= at < before.sought.size and at < after.sought.size
  claim result.word == after.sought[at].word
  claim result.before == points_in(before.collection, before.sought[at], article)
    and result.after == points_in(after.collection, after.sought[at], article)

  (old_sought, new_sought) = (before.sought[at], after.sought[at])
  was = earned(before.collection, article, old_sought)
  now = earned(after.collection, article, new_sought)

  cause: Cause = if not before.collection.articles.has(article) {
    :added
  } else if not after.collection.articles.has(article) {
    :removed
  } else {
    // The new text under the old weights tells an edit's share of the change from the rest, and
    // the terms that are on both sides tell rarity's share from that of the synonyms.
    edited = earned(after.collection, article, old_sought)
    old_weights = earned(after.collection, article, in_common(old_sought, new_sought))
    new_weights = earned(after.collection, article, in_common(new_sought, old_sought))
    main_cause(
      now.points - was.points,
      by_edit: edited.points - was.points,
      by_rarity: new_weights.points - old_weights.points,
    )
  }

  word = new_sought.word
  term = if now.points > was.points { now.term } else { was.term }
  synonym = if term == some(word) { none } else { term }
  WordShift { word, before: was.points, after: now.points, cause, synonym }
}

// Whichever did the most in the direction of `gain`. The synonyms did what the others didn't.
fn main_cause(gain: Int, by_edit: Int, by_rarity: Int) -> Cause {
  (edited, rarity) = (gain.sign() * by_edit, gain.sign() * by_rarity)
  synonyms = gain.abs() - edited - rarity
  if edited > max(rarity, synonyms) { return :edited }
  if synonyms > rarity { :synonyms } else { :rarity }
}

// Keeps the terms that `other` has too, with their own weights.
fn in_common(sought: Sought, other: Sought) -> Sought {
  terms = sought.terms.filter(term => other.terms.any(it => it.word == term.word))
  Sought { ..sought, terms }
}

// An article's points for one word of a search, and the term that they're for.
data Earned { points: Int = 0, term: Text? = none }

fn earned(collection: Collection, id: Str, sought: Sought) -> Earned {
  claim result.points == points_in(collection, sought, id)

  found = collection.articles.read(id, article => {
    points = sought.points(article)
    best = sought.terms.first_where(term => points > 0 and term.points(article) == points)
    Earned { points, term: best?.word }
  })

  found else Earned {}
}
