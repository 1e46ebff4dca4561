// Finds the words or the pins that are responsible for a change in an article's position.
import json { Json }
import ./comparison { points_on }
import ./ranking { comes_before, Hit, is_ahead, is_pinned_above, pin_in, Ranking }
import ./shifts { Cause, Shift, WordShift }

pub type Reason = word(WordReason) | pin(PinReason)
pub Reason is Json { tag = :member("by") }

// `rival` is the article that it changed places with. There's none if it entered or left the
// results. A side's change is left out if its points for the word are the same.
pub data WordReason { word: Text, rival: Text?, change: Points?, rival_change: Points? }

pub data Points { points: Int, cause: Cause, synonym: Text? }

// `article` is the one whose pin changed. `from` and `to` are its places among the pins, from 1.
pub data PinReason { article: Text, rival: Text?, from: Int?, to: Int? }

pub spec fn Reason.rival(self) -> Text? {
  match self {
    :pin(why) => why.rival
    :word(why) => why.rival
  }
}

// Whether one of `article`'s reasons gives a pin that really changed, or a word as typed and
// the points that each side really gained or lost on it.
pub spec fn Reason.is_true_of(self, article: Str, before: Ranking, after: Ranking) -> Bool {
  match self {
    :pin(why) => (why.article == article or why.rival == some(why.article))
      and why.from != why.to
      and is_place(why.from, before, why.article)
      and is_place(why.to, after, why.article)
    :word(why) => any at, spelling in after.spellings {
      spelling.typed == why.word
        and (why.change?.points else 0) == gain_on(at, before, after, article)
        and (why.rival_change?.points else 0)
          == if why.rival is some(rival) { gain_on(at, before, after, rival) } else { 0 }
    }
  }
}

spec fn is_place(shown: Int?, ranked: Ranking, article: Str) -> Bool {
  place = pin_in(ranked.collection, ranked.pins, article) else return shown is none
  shown is some(number) and number == place + 1
}

spec fn gain_on(at: Int, before: Ranking, after: Ranking, article: Str) -> Int {
  points_on(at, after, before, article) - points_on(at, before, after, article)
}

// A word is only blamed if it worked in the direction of the move.
pub spec fn Reason.goes_with(self, has_risen: Bool) -> Bool {
  :word(why) = self else return true
  lead = (why.change?.points else 0) - (why.rival_change?.points else 0)
  if has_risen { lead > 0 } else { lead < 0 }
}

// Why an article entered the results, or left them.
pub fn own_reasons(shift: Shift) -> List<Reason> {
  claim if shift.pin_before != shift.pin_after or total_gain(shift.words) != 0 {
    not result.is_empty()
  }

  var reasons = List<Reason>()
  if shift.pin_before != shift.pin_after { reasons.push(pin_reason(shift, none)) }
  for word in shift.words.filter(it => it.gain() != 0).sorted_by(it => -it.gain().abs()) {
    reasons.push(:word(WordReason {
      word: word.word,
      rival: none,
      change: points_of(word),
      rival_change: none,
    }))
  }

  reasons
}

// Why an article changed places with a rival.
pub fn reasons_against(own: Shift, rival: Shift, has_risen: Bool) -> List<Reason> {
  claim if has_risen and passes(own, rival) { not result.is_empty() }
  claim if not has_risen and passes(rival, own) { not result.is_empty() }

  claim every reason in result {
    reason.rival() == some(rival.article) and reason.goes_with(has_risen)
  }

  claim every before: Ranking {
    every after: Ranking {
      if own.is_true_of(before, after) and rival.is_true_of(before, after) {
        every reason in result { reason.is_true_of(own.article, before, after) }
      }
    }
  }

  found = if has_risen { factors(own, rival) } else { factors(rival, own) }
  found.map(factor => match factor {
    :winner_pin => pin_reason(if has_risen { own } else { rival }, rival.article)
    :loser_pin => pin_reason(if has_risen { rival } else { own }, rival.article)
    :word(at) => :word(WordReason {
      word: own.words[at].word,
      rival: rival.article,
      change: points_of(own.words[at]),
      rival_change: points_of(rival.words[at]),
    })
  })
}

// A word is given by its place in the search.
type Factor = winner_pin | loser_pin | word(Int)

// What put `winner` ahead of `loser`, with the strongest word first.
fn factors(winner: Shift, loser: Shift) -> List<Factor> {
  require winner.words.size == loser.words.size

  // Whenever one article passes another, something is found to be responsible.
  claim if passes(winner, loser) { not result.is_empty() }

  claim every factor in result {
    if factor is :word(at) {
      0 <= at < winner.words.size and winner.words[at].gain() > loser.words[at].gain()
    }
  }

  var found = List<Factor>()
  if is_pinned_above(winner.pin_after, winner.pin_before) { found.push(:winner_pin) }
  if is_pinned_above(loser.pin_before, loser.pin_after) { found.push(:loser_pin) }

  // Words aren't responsible if a pin decides the new order, or if only a pin held the old one.
  if winner.pin_after != loser.pin_after { return found }
  if not comes_before(unpinned_before(loser), unpinned_before(winner)) { return found }

  found + words_favoring(winner.words, loser.words).map(at => Factor.word(at))
}

// The words on which one article gains more than another, with the widest gap first.
fn words_favoring(words: [WordShift], others: [WordShift]) -> List<Int> {
  require words.size == others.size
  claim every at in result {
    0 <= at < words.size and words[at].gain() > others[at].gain()
  }

  claim if result.is_empty() { total_gain(words) <= total_gain(others) }

  var places = List<Int>()
  for at in 0..words.size {
    invariant if places.is_empty() { total_gain(words[..at]) <= total_gain(others[..at]) }
    invariant every place in places {
      0 <= place < at and words[place].gain() > others[place].gain()
    }

    if words[at].gain() > others[at].gain() { places.push(at) }
  }

  places.sorted_by(at => others[at].gain() - words[at].gain())
}

spec fn total_gain(words: [WordShift]) -> Int {
  words.sum(it => it.after) - words.sum(it => it.before)
}

spec fn passes(winner: Shift, loser: Shift) -> Bool {
  is_ahead_before(loser, winner) and is_ahead_after(winner, loser)
}

spec fn is_ahead_before(a: Shift, b: Shift) -> Bool {
  is_ahead(
    a.pin_before,
    a.words.sum(it => it.before),
    a.article,
    b.pin_before,
    b.words.sum(it => it.before),
    b.article,
  )
}

spec fn is_ahead_after(a: Shift, b: Shift) -> Bool {
  is_ahead(
    a.pin_after,
    a.words.sum(it => it.after),
    a.article,
    b.pin_after,
    b.words.sum(it => it.after),
    b.article,
  )
}

fn unpinned_before(shift: Shift) -> Hit {
  Hit { article: shift.article, pin: none, score: shift.words.sum(word => word.before) }
}

fn points_of(word: WordShift) -> Points? {
  if word.gain() == 0 { return none }
  Points { points: word.gain(), cause: word.cause, synonym: word.synonym }
}

fn pin_reason(shift: Shift, take rival: Text?) -> Reason {
  (from, to) = (shift.pin_before.map(place => place + 1), shift.pin_after.map(place => place + 1))
  :pin(PinReason { article: shift.article, rival, from, to })
}

// Puts one of `article`'s reasons into words.
pub fn Reason.sentence(self, article: Str) -> Text {
  match self {
    :pin(pin) => match (pin.from, pin.to) {
      (none, _) => "{pin.article} is now pinned."
      (_, none) => "{pin.article} is no longer pinned."
      (some(from), some(to)) => "{pin.article} goes from pin {from} to pin {to}."
    }
    :word(reason) => {
      var parts = List<Text>()
      if reason.change is some(change) { parts.push(change.phrase(article)) }
      if reason.rival is some(rival) and reason.rival_change is some(change) {
        parts.push(change.phrase(rival))
      }

      "On '{reason.word}', {parts.join(" and ")}."
    }
  }
}

fn Points.phrase(self, article: Str) -> Text {
  verb = if @points > 0 { "gains" } else { "loses" }
  through = @synonym.map(word => " through '{word}'") else ""
  "{article} {verb} {@points.abs().with_noun("point", "points")}{through} ({@cause.text})"
}
