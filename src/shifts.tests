import ./collection { Article }
import ./edits { spelled }
import ./model { FewWords, Word }
import ./ranking { Term }
import ./rehearsal { Stage }
import ./samples { collection_of, with_matching }

fn shift_of(article: Str, published: Collection, proposed: Collection) -> WordShift {
  stage = Stage(published, proposed, ["tax"])
  trial = stage.trial("tax")
  Shift(Comparison(trial.before, trial.after), article).words[0]
}

fn sample() -> Collection {
  collection_of([("tax", "Tax", ""), ("vat", "VAT", ""), ("x", "X", "")])
}

test "a new article gains its points, and makes the word count for less in the others" {
  var proposed = sample()
  proposed.articles.put("new", Frozen.of(Article("Tax", "")))
  added = shift_of("new", sample(), proposed)
  expect added.cause is :added and added.before == 0 and added.after > 0
  removed = shift_of("new", proposed, sample())
  expect removed.cause is :removed and removed.gain() == -added.gain()
  diluted = shift_of("tax", sample(), proposed)
  expect diluted.cause is :rarity and diluted.gain() < 0
}

test "an edit is the cause if it does more than the word's rarity does" {
  var proposed = sample()
  proposed.articles.put("x", Frozen.of(Article("X", "tax")))
  proposed.articles.put("tax", Frozen.of(Article("Tax", "typo")))
  expect shift_of("x", sample(), proposed).cause is :edited
  expect shift_of("x", proposed, sample()).cause is :edited
  expect shift_of("tax", sample(), proposed).cause is :rarity
}

test "a synonym is named as it comes and as it goes" {
  var proposed = sample()
  proposed.synonyms.put("tax", ["vat"])
  gained = shift_of("vat", sample(), proposed)
  expect gained.cause is :synonyms and gained.synonym == "vat" and gained.gain() > 0
  lost = shift_of("vat", proposed, sample())
  expect lost.cause is :synonyms and lost.synonym == "vat" and lost.after == 0
  same = shift_of("tax", sample(), proposed)
  expect same.gain() == 0 and same.synonym is none
}

// Articles that have `text`, to make its words more common.
fn add_others(edit collection: Collection, count: Int, text: Str) {
  for i in 0..count {
    collection.articles.put("{text}-{i}", Frozen.of(Article(text, "")))
  }
}

test "points that are lost with a word aren't put down to the synonym that's left" {
  var published = sample()
  published.synonyms.put("tax", ["vat"])
  published.articles.put("both", Frozen.of(Article("Tax", "vat")))
  var proposed = copy published
  proposed.articles.put("both", Frozen.of(Article("Help", "vat")))
  lost = shift_of("both", published, proposed)
  expect lost.gain() < 0 and lost.cause is :edited and lost.synonym is none
}

test "a new synonym that softens a loss isn't blamed for it" {
  var published = collection_of([("a", "VAT", "tax" + " x".repeat(900))])
  add_others(edit published, 20, "form")
  var proposed = copy published
  add_others(edit proposed, 12, "tax")
  without_synonym = shift_of("a", published, proposed)
  proposed.synonyms.put("tax", ["vat"])
  softened = shift_of("a", published, proposed)
  expect without_synonym.gain() < softened.gain() < 0
  expect softened.cause is :rarity and softened.synonym is none
}

test "forms are the cause if they find more mentions, or make the word more common" {
  published = collection_of([("tax", "Tax", ""), ("taxes", "Taxes", ""), ("x", "X", "")])
  forgiving = with_matching(published, forms: true)
  strict = match each(0..3) {
    0 => published
    1 => with_matching(published, forms: true, literal: ["tax"])
    else => with_matching(published, forms: true, literal: ["taxes"])
  }

  for (article, sign) in [("taxes", 1), ("tax", -1)] {
    (on, off) = (shift_of(article, strict, forgiving), shift_of(article, forgiving, strict))
    expect on.cause is :forms and on.gain().sign() == sign and on.synonym is none
    expect off.cause is :forms and off.gain() == -on.gain()
  }
}

test "a change to the forms isn't blamed for what something else did more of" {
  var published = sample()
  add_others(edit published, 20, "form")
  add_others(edit published, 1, "taxes")
  var proposed = with_matching(published, forms: true)
  add_others(edit proposed, 15, "tax")
  expect shift_of("tax", published, proposed).cause is :rarity

  proposed.articles.put("x", Frozen.of(Article("Tax", "taxed")))
  proposed.synonyms.put("tax", ["vat"])
  expect shift_of("x", published, proposed).cause is :edited
  expect shift_of("vat", published, proposed).cause is :synonyms
}

test "while the forms stay the same, a new mention of one is an edit, and changes the rarity" {
  published = with_matching(sample(), forms: true)
  var proposed = with_matching(sample(), forms: true, literal: ["taxing"])
  proposed.articles.put("x", Frozen.of(Article("Taxes", "")))
  expect shift_of("x", published, proposed).cause is :edited
  expect shift_of("tax", published, proposed).cause is :rarity
}

test "a synonym that's found by one of its forms is named as it's listed" {
  var published = collection_of([("vats", "Vats", ""), ("x", "X", "")])
  published.synonyms.put("tax", ["vat"])
  gained = shift_of("vats", published, with_matching(published, forms: true))
  expect gained.cause is :forms and gained.synonym == "vat" and gained.gain() > 0
}

test "a word that's newly corrected to another of the search takes none of its points" {
  published =
    with_matching(collection_of([("a", "Password", ""), ("b", "Pasaword", "")]), typos: true)
  proposed = with_matching(collection_of([("a", "Password", ""), ("b", "B", "")]), typos: true)

  // "pasaword" comes first, and is corrected once b doesn't have it.
  query = "pasaword {each("password", "passwrod")}"
  trial = Stage(published, proposed, [query]).trial(query)
  [first, second] = Shift(Comparison(trial.before, trial.after), "a").words else panic("not two")
  expect first.before == 0 and first.after == 0 and second.gain() == 0 and second.after > 0
}

type Few = Int where 0 <= it <= 12

// In a long article, a synonym in the title can earn more than the typed word in the body.
data Wording { title: Word, body: FewWords, is_long: Bool }

// `others` is how many other articles have each word.
data Setting { wording: Wording, synonyms: FewWords, others: [Few; 3] }

fn Setting.article(self) -> Article {
  padding = if @wording.is_long { 900 } else { 0 }
  Article(@wording.title.name, spelled(@wording.body) + " x".repeat(padding))
}

fn Setting.collection(self) -> Collection {
  var made = Collection {}
  made.articles.put("a", Frozen.of(@article()))
  made.synonyms.put("tax", @synonyms.map(word => Text(word.name)))
  for word in Word.all { add_others(edit made, @others[Int(word)], word.name) }
  made
}

fn term_for(ranked: Ranking, word: Str) -> Term? {
  ranked.sought[0].terms.first_where(term => term.word == word)
}

test "whatever changes at once, the word and the cause that are named worked the way of the shift" (
  was: Setting,
  other: Setting,
) {
  set_time_limit(2m)
  now = Setting {
    wording: if each(false, true) { other.wording } else { was.wording },
    synonyms: if each(false, true) { other.synonyms } else { was.synonyms },
    others: if each(false, true) { other.others } else { was.others },
  }

  trial = Stage(was.collection(), now.collection(), ["tax"]).trial("tax")
  shift = Shift(Comparison(trial.before, trial.after), "a").words[0]
  sign = shift.gain().sign()
  if sign == 0 { return }

  // The named word alone gained or lost at least that much.
  (old_text, new_text) = (was.article(), now.article())
  named = shift.synonym else shift.word
  earned_before = term_for(trial.before, named).map(term => term.points(old_text)) else 0
  earned_after = term_for(trial.after, named).map(term => term.points(new_text)) else 0
  expect sign * (earned_after - earned_before) >= shift.gain().abs()

  expect Word.all.any(word => {
    is_in_text = new_text.mentions.has(word.name)
    match (shift.cause, term_for(trial.before, word.name), term_for(trial.after, word.name)) {
      (:edited, some(term), _) => sign * (term.points(new_text) - term.points(old_text)) > 0
      (:synonyms, none, some(_)) => is_in_text and sign > 0
      (:synonyms, some(_), none) => is_in_text and sign < 0
      (:rarity, some(earlier), some(later)) =>
        is_in_text and sign * (later.weight - earlier.weight) > 0
      else => false
    }
  })
}
