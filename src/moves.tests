import ./collection { Article, Collection }
import ./edits { spelled }
import ./model { Crowd, Edit, edit_among, FewEdits, Id, Model, position_in, Word, words_of }
import ./reasons { WordReason }
import ./rehearsal { Stage }
import ./samples { collection_for, collection_of, with_matching }

fn moves_for(
  query: Str,
  published: Collection,
  proposed: Collection,
  watched: Str? = none,
) -> List<Move> {
  stage = Stage(published, proposed, [query])
  trial = stage.trial(query)
  moves_between(trial.before, trial.after, watched)
}

fn summaries(query: Str, published: Collection, proposed: Collection) -> List<Text> {
  moves_for(query, published, proposed).map(move => move.summary)
}

test "an article that didn't change is explained by the one that passed it" {
  published = collection_of([("a", "A", "tax"), ("b", "B", "tax")])
  proposed = collection_of([("a", "A", "tax"), ("b", "Tax", "")])

  // The weight is 183, which gives 308 points for the body and 380 for the title.
  expect summaries("tax", published, proposed) == [
    "Rises from 2 to 1. On 'tax', b gains 72 points (its text was edited).",
    "Falls from 1 to 2. On 'tax', b gains 72 points (its text was edited).",
  ]
}

test "two articles can swap because a third makes one's word common" {
  published = collection_of([("a", "Tax", ""), ("b", "Form", "")])
  proposed = collection_of([("a", "Tax", ""), ("b", "Form", ""), ("c", "C", "tax")])
  fall = moves_for("tax form", published, proposed)[1]
  expect fall.article == "a" and fall.reasons.size == 2
  for reason in fall.reasons { expect reason is :word(why) and why.rival == "b" }
  expect fall.summary.ends_with("(the share of articles with the word changed).")
}

test "a word that worked against a move isn't given as its reason" {
  published = collection_of([("a", "Tax", "form"), ("b", "Form", "")])
  proposed = collection_of([("a", "Tax", "form"), ("b", "Tax tax", "form form")])
  rise = moves_for("tax form", published, proposed)[0]
  expect rise.article == "b" and rise.reasons is [:word(why)] and why.word == "tax"
}

test "a pin is the only reason for what it decides" {
  published = collection_of([("a", "Tax", ""), ("b", "B", "tax")])
  var pinned = collection_of([("a", "Tax", ""), ("b", "B", "tax tax")])
  pinned.pins.put("tax", ["b"])
  for move in moves_for("tax", published, pinned) + moves_for("tax", pinned, published) {
    expect move.reasons is [:pin(why)] and why.article == "b"
  }

  expect summaries("tax", published, pinned)[1] == "Falls from 1 to 2. b is now pinned."
  expect summaries("tax", pinned, published)[0] == "Rises from 2 to 1. b is no longer pinned."
}

test "an article enters or leaves by its own words" {
  published = collection_of([("a", "VAT", "")])
  var proposed = copy published
  proposed.synonyms.put("tax", ["vat"])
  expect summaries("tax", published, proposed)
    == ["Enters at 1. On 'tax', a gains 299 points through 'vat' (the word's synonyms changed)."]

  expect summaries("vat", published, Collection {})
    == ["Leaves the results. On 'vat', a loses 598 points (it was removed)."]
}

test "a watched article is explained below the first page too" {
  var published = collection_of([("z", "Tax", "")])
  for i in 10..30 {
    published.articles.put("a{i}", Frozen.of(Article("Tax", "")))
  }

  var proposed = copy published
  proposed.articles.put("y", Frozen.of(Article("Tax", "")))
  expect moves_for("tax", published, proposed).is_empty()
  [move] = moves_for("tax", published, proposed, "z") else panic("there isn't one move")
  expect move.from == 21 and move.to == 22 and move.reasons is [:word(why)] and why.rival == "y"
}

test "a pin that a correction brings says what was searched for" {
  var published = collection_of([("a", "Password", ""), ("b", "B", "")])
  published.pins.put("password", ["b"])
  expect summaries("pasword", published, with_matching(published, typos: true))[0]
    == "Enters at 1. b is now pinned. 'pasword' was searched for as 'pasword', and now as 'password'."
}

// These tie, so they're in the order a10, a11 and so on.
fn tied(count: Int) -> Collection {
  var made = Collection {}
  for i in 10..10 + count { made.articles.put("a{i}", Frozen.of(Article("Help", "tax"))) }
  made
}

test "a tie decides which article leaves the first page, and only that page's moves are listed" {
  var proposed = tied(12)
  proposed.articles.put("a18-new", Frozen.of(Article("Help", "tax")))
  expect moves_for("tax", tied(12), proposed).map(it => "{it.article} {headline(it.from, it.to)}")
    == ["a18-new Enters at 10", "a19 Falls from 10 to 11"]

  expect moves_for("tax", proposed, tied(12)).map(it => "{it.article} {headline(it.from, it.to)}")
    == ["a19 Rises from 11 to 10", "a18-new Leaves the results"]
}

test "a move past many rivals gives the highest 10" {
  count = each(9, 10, 11, 30)
  var low = tied(count), high = tied(count)
  low.articles.put("z", Frozen.of(Article("Help", "tax")))
  high.articles.put("z", Frozen.of(Article("Tax", "")))
  own = (moves_for("tax", low, high) + moves_for("tax", high, low)).filter(it => it.article == "z")
  expect own.size == 2
  for move in own {
    expect move.reasons.filter_map(rival_in) == List.filled_by(min(count, 10), i => "a{10 + i}")
  }
}

fn id_named(name: Str) -> Id { Id.from_name(name) else panic("there's no such article") }

test "every move is listed, and its reasons are true" (earlier: List<Edit>, drafted: List<Edit>) {
  was = Model {}.after(earlier.map(it => edit_among(it, 4)))
  expect_moves(was, was.after(drafted.map(it => edit_among(it, 4))), none)
}

test "that's so with more than a page of results too" (
  crowd: Crowd,
  earlier: FewEdits,
  drafted: FewEdits,
  watched: Id,
) {
  set_time_limit(2m)
  was = Model {}.after(crowd.edits() + earlier)
  expect_moves(was, was.after(drafted), watched)
}

fn expect_moves(was: Model, now: Model, watched: Id?) {
  (published, proposed) = (collection_for(was.content), collection_for(now.content))
  queries = List.filled_by(7, i => spelled(words_of(i + 1)))
  stage = Stage(published, proposed, queries.map(query => query[..]))
  for search in 1..=7 {
    trial = stage.trial(queries[search - 1])
    (old_order, new_order) = (was.order(search), now.order(search))
    expect trial.after.hits.map(hit => (id_named(hit.article), hit.score))
      == new_order.map(id => (id, now.score(id, search)))

    covered = Id.all.filter(id => {
      watched == id or old_order.first_items(10).has(id) or new_order.first_items(10).has(id)
    })

    moves = moves_between(trial.before, trial.after, watched?.name)
    expect moves.map(move => id_named(move.article)).sorted_by(id => Int(id))
      == covered.filter(id => old_order.find(id) != new_order.find(id))

    for move in moves {
      id = id_named(move.article)
      expect move.from == position_in(old_order, id) and move.to == position_in(new_order, id)
      expect (move.direction is :rises) == ((move.to else 99) < (move.from else 99))
      expect 1 <= move.reasons.size <= 10
      for reason in move.reasons { expect_true(reason, move, was, now, search) }
      expect_highest_rivals(move, old_order, new_order)
    }
  }
}

fn rival_in(reason: Reason) -> Text? {
  match reason {
    :pin(why) => why.rival
    :word(why) => why.rival
  }
}

// A move names the articles that it changed places with, from the top, until it has 10 reasons.
fn expect_highest_rivals(move: Move, old_order: [Id], new_order: [Id]) {
  var named = move.reasons.filter_map(rival_in).map(name => id_named(name))
  (some(from), some(to)) = (move.from, move.to) else {
    expect named.is_empty()
    return
  }

  expect named.size == move.reasons.size
  named.dedup()
  (was_above, now_above) = (old_order[..from - 1], new_order[..to - 1])
  rivals = if to < from {
    was_above.filter(id => not now_above.has(id))
  } else {
    now_above.filter(id => not was_above.has(id))
  }

  expect named == rivals.first_items(if move.reasons.size == 10 { named.size } else { rivals.size })
  for i in 1..move.reasons.size {
    if move.reasons[i - 1] is :word(a) and move.reasons[i] is :word(b) and a.rival == b.rival {
      expect strength(a) >= strength(b)
    }
  }
}

fn strength(why: WordReason) -> Int {
  ((why.change?.points else 0) - (why.rival_change?.points else 0)).abs()
}

fn expect_true(reason: Reason, move: Move, was: Model, now: Model, search: Int) {
  sign = if move.direction is :rises { 1 } else { -1 }
  match reason {
    :pin(why) => {
      pinned = id_named(why.article)
      expect why.from != why.to
      expect why.from == pin_in(was, pinned, search) and why.to == pin_in(now, pinned, search)
    }
    :word(why) => {
      word = Word.from_name(why.word) else panic("there's no such word")
      (own, other) = (why.change?.points else 0, why.rival_change?.points else 0)
      expect own
        == now.points(id_named(move.article), word) - was.points(id_named(move.article), word)
      if why.rival is some(name) {
        expect other == now.points(id_named(name), word) - was.points(id_named(name), word)
      }

      expect sign * (own - other) > 0
    }
  }
}

fn pin_in(model: Model, id: Id, search: Int) -> Int? {
  if not model.content.pages.has(id) { return none }
  position_in(model.content.pinned(words_of(search)), id)
}
