// How one article's points for each word of a search would change, and why.
import ./collection { Article, Collection }
import ./comparison { Comparison, points_on, WordPair }
import ./ranking { pin_in, points_in, Ranking, score_in, Sought }

pub table Cause | text: Str {
  added         | "it's new"
  removed       | "it was removed"
  spelling      | "the word's correction changed"
  edited        | "its text was edited"
  synonyms      | "the word's synonyms changed"
  forms         | "the forms that match the word changed"
  rarity        | "the share of articles with the word changed"
}

// `word` is as typed. `synonym` is the one that earns a gain, or that earned what's lost, if any.
pub data WordShift { word: Text, before: Int, after: Int, cause: Cause, synonym: Text? }

pub fn WordShift.gain(self) -> Int { @after - @before }

// `words` has one for each word of the search.
pub data Shift { article: Text, pin_before: Int?, pin_after: Int?, words: List<WordShift> }

// Whether it has the article's real pins, and its real points for each typed word.
pub spec fn Shift.is_true_of(self, before: Ranking, after: Ranking) -> Bool {
  @pin_before == pin_in(before.collection, before.pins, @article)
    and @pin_after == pin_in(after.collection, after.pins, @article)
    and @words.size == before.spellings.size
    and @words.size == after.spellings.size
    and every at, it in @words {
      it.word == after.spellings[at].typed
        and it.before == points_on(at, before, after, @article)
        and it.after == points_on(at, after, before, @article)
    }
}

pub fn Shift.new(compared: Comparison, article: Str) -> Shift {
  claim result.article == article

  // An explanation starts from the very pins and scores that put the results in order.
  claim result.is_true_of(compared.before, compared.after)
  claim result.words.sum(it => it.before)
      == score_in(compared.before.collection, compared.before.sought, article)
    and result.words.sum(it => it.after)
      == score_in(compared.after.collection, compared.after.sought, article)

  Comparison { before, after, words } = compared
  prove words.sum(pair => points_in(before.collection, pair.before.sought, article))
    == score_in(before.collection, words.map(pair => pair.before.sought), article)
  prove words.sum(pair => points_in(after.collection, pair.after.sought, article))
    == score_in(after.collection, words.map(pair => pair.after.sought), article)

  Shift {
    article,
    pin_before: before.pin_of(article),
    pin_after: after.pin_of(article),
    words: words.map(pair => word_shift(before.collection, after.collection, article, pair)),
  }
}

fn word_shift(before: Collection, after: Collection, article: Str, pair: WordPair) -> WordShift {
  claim result.word == pair.typed
  claim result.before == points_in(before, pair.before.sought, article)
    and result.after == points_in(after, pair.after.sought, article)

  was = earned(before, article, pair.before.sought)
  now = earned(after, article, pair.after.sought)

  cause: Cause = match after.articles.get(article) {
    _ if not before.articles.has(article) => :added
    none => :removed
    some(_) if pair.is_respelled() => :spelling
    some(text) => main_cause(pair, was.points, now.points, text)
  }

  synonym = if now.points > was.points { now.synonym } else { was.synonym }
  WordShift { word: pair.typed, before: was.points, after: now.points, cause, synonym }
}

// Whichever did the most in the direction of the shift. `text` is the article as it's drafted.
fn main_cause(pair: WordPair, was: Int, now: Int, text: Article) -> Cause {
  WordPair { typed: _, before, after } = pair
  sign = (now - was).sign()

  // The new text under the old weights tells an edit's share from the rest. What's on both sides
  // tells rarity's share, and then that of the forms. The synonyms did what the others didn't.
  edited = sign * (before.sought.points(text) - was)
  rarity = sign * (after.shared_forms.points(text) - before.shared_forms.points(text))
  forms = sign * (after.shared_terms.points(text) - before.shared_terms.points(text)) - rarity
  synonyms = (now - was).abs() - edited - rarity - forms

  if forms > max(edited, max(rarity, synonyms)) { return :forms }
  if edited > max(rarity, synonyms) { return :edited }
  if synonyms > rarity { :synonyms } else { :rarity }
}

// An article's points for one word of a search, and the synonym that they're for, if any.
data Earned { points: Int = 0, synonym: Text? = none }

fn earned(collection: Collection, id: Str, sought: Sought) -> Earned {
  claim result.points == points_in(collection, sought, id)

  found = collection.articles.read(id, article => {
    points = sought.points(article)
    best = sought.terms.first_where(term => points > 0 and term.points(article) == points)
    Earned { points, synonym: if best?.word == some(sought.word) { none } else { best?.word } }
  })

  found else Earned {}
}
