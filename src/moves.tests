import ./collection { Article, Collection }
import ./rehearsal { Stage }
import ./samples { collection_of }

fn moves_for(
  query: Str,
  published: Collection,
  proposed: Collection,
  watched: Str? = none,
) -> List<Move> {
  stage = Stage(published, proposed, [query])
  trial = stage.trial(query)
  moves_between(trial.before, trial.after, watched)
}

fn summaries(query: Str, published: Collection, proposed: Collection) -> List<Text> {
  moves_for(query, published, proposed).map(move => move.summary)
}

test "an article that didn't change is explained by the one that passed it" {
  published = collection_of([("a", "A", "tax"), ("b", "B", "tax")])
  proposed = collection_of([("a", "A", "tax"), ("b", "Tax", "")])

  // The weight is 183, which gives 308 points for the body and 380 for the title.
  expect summaries("tax", published, proposed) == [
    "Rises from 2 to 1. On 'tax', b gains 72 points (its text was edited).",
    "Falls from 1 to 2. On 'tax', b gains 72 points (its text was edited).",
  ]
}

test "two articles can swap because a third makes one's word common" {
  published = collection_of([("a", "Tax", ""), ("b", "Form", "")])
  proposed = collection_of([("a", "Tax", ""), ("b", "Form", ""), ("c", "C", "tax")])
  fall = moves_for("tax form", published, proposed)[1]
  expect fall.article == "a" and fall.reasons.size == 2
  for reason in fall.reasons { expect reason is :word(why) and why.rival == "b" }
  expect fall.summary.ends_with("(the share of articles with the word changed).")
}

test "a word that worked against a move isn't given as its reason" {
  published = collection_of([("a", "Tax", "form"), ("b", "Form", "")])
  proposed = collection_of([("a", "Tax", "form"), ("b", "Tax tax", "form form")])
  rise = moves_for("tax form", published, proposed)[0]
  expect rise.article == "b" and rise.reasons is [:word(why)] and why.word == "tax"
}

test "a pin is the only reason for what it decides" {
  published = collection_of([("a", "Tax", ""), ("b", "B", "tax")])
  var pinned = collection_of([("a", "Tax", ""), ("b", "B", "tax tax")])
  pinned.pins.put("tax", ["b"])
  for move in moves_for("tax", published, pinned) + moves_for("tax", pinned, published) {
    expect move.reasons is [:pin(why)] and why.article == "b"
  }

  expect summaries("tax", published, pinned)[1] == "Falls from 1 to 2. b is now pinned."
  expect summaries("tax", pinned, published)[0] == "Rises from 2 to 1. b is no longer pinned."
}

test "an article enters or leaves by its own words" {
  published = collection_of([("a", "VAT", "")])
  var proposed = copy published
  proposed.synonyms.put("tax", ["vat"])
  expect summaries("tax", published, proposed)
    == ["Enters at 1. On 'tax', a gains 299 points through 'vat' (the word's synonyms changed)."]

  expect summaries("vat", published, Collection {})
    == ["Leaves the results. On 'vat', a loses 598 points (it was removed)."]
}

test "a watched article is explained below the first page too" {
  var published = collection_of([("z", "Tax", "")])
  for i in 10..30 {
    published.articles.put("a{i}", Frozen.of(Article("Tax", "")))
  }

  var proposed = copy published
  proposed.articles.put("y", Frozen.of(Article("Tax", "")))
  expect moves_for("tax", published, proposed).is_empty()
  [move] = moves_for("tax", published, proposed, "z") else panic("there isn't one move")
  expect move.from == 21 and move.to == 22 and move.reasons is [:word(why)] and why.rival == "y"
}
