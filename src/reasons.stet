// Finds the words or the pins that are responsible for a change in an article's position.
import json { Json }
import ./ranking { comes_before, Hit, is_pinned_above }
import ./shifts { Cause, Shift, WordShift }

pub type Reason = word(WordReason) | pin(PinReason)
pub Reason is Json { tag = :member("by") }

// `rival` is the article that it changed places with. There's none if it entered or left the
// results. A side's change is left out if its points for the word are the same.
pub data WordReason { word: Text, rival: Text?, change: Points?, rival_change: Points? }

pub data Points { points: Int, cause: Cause, synonym: Text? }

// `article` is the one whose pin changed. `from` and `to` are its places among the pins, from 1.
pub data PinReason { article: Text, rival: Text?, from: Int?, to: Int? }

// Why an article entered the results, or left them.
pub fn own_reasons(shift: Shift) -> List<Reason> {
  var reasons = List<Reason>()
  if shift.pin_before != shift.pin_after { reasons.push(pin_reason(shift, none)) }
  for word in shift.words.filter(it => it.gain() != 0).sorted_by(it => -it.gain().abs()) {
    reasons.push(:word(WordReason {
      word: word.word,
      rival: none,
      change: points_of(word),
      rival_change: none,
    }))
  }

  reasons
}

// Why an article changed places with a rival.
pub fn reasons_against(own: Shift, rival: Shift, has_risen: Bool) -> List<Reason> {
  found = if has_risen { factors(own, rival) } else { factors(rival, own) }
  found.map(factor => match factor {
    :winner_pin => pin_reason(if has_risen { own } else { rival }, rival.article)
    :loser_pin => pin_reason(if has_risen { rival } else { own }, rival.article)
    :word(at) => :word(WordReason {
      word: own.words[at].word,
      rival: rival.article,
      change: points_of(own.words[at]),
      rival_change: points_of(rival.words[at]),
    })
  })
}

// A word is given by its place in the search.
type Factor = winner_pin | loser_pin | word(Int)

// What put `winner` ahead of `loser`, with the strongest word first.
fn factors(winner: Shift, loser: Shift) -> List<Factor> {
  require winner.words.size == loser.words.size

  var found = List<Factor>()
  if is_pinned_above(winner.pin_after, winner.pin_before) { found.push(:winner_pin) }
  if is_pinned_above(loser.pin_before, loser.pin_after) { found.push(:loser_pin) }

  // Words aren't responsible if a pin decides the new order, or if only a pin held the old one.
  if winner.pin_after is not none or loser.pin_after is not none { return found }
  if not comes_before(unpinned_before(loser), unpinned_before(winner)) { return found }

  swings =
    List.filled_by(winner.words.size, at => (at, winner.words[at].gain() - loser.words[at].gain()))
  helpful = swings.filter(((_, swing)) => swing > 0).sorted_by(((_, swing)) => -swing)
  found + helpful.map(((at, _)) => Factor.word(at))
}

fn unpinned_before(shift: Shift) -> Hit {
  Hit { article: shift.article, pin: none, score: shift.words.sum(word => word.before) }
}

fn points_of(word: WordShift) -> Points? {
  if word.gain() == 0 { return none }
  Points { points: word.gain(), cause: word.cause, synonym: word.synonym }
}

fn pin_reason(shift: Shift, take rival: Text?) -> Reason {
  (from, to) = (shift.pin_before.map(place => place + 1), shift.pin_after.map(place => place + 1))
  :pin(PinReason { article: shift.article, rival, from, to })
}

// Puts one of `article`'s reasons into words.
pub fn Reason.sentence(self, article: Str) -> Text {
  match self {
    :pin(pin) => match (pin.from, pin.to) {
      (none, _) => "{pin.article} is now pinned."
      (_, none) => "{pin.article} is no longer pinned."
      (some(from), some(to)) => "{pin.article} goes from pin {from} to pin {to}."
    }
    :word(reason) => {
      var parts = List<Text>()
      if reason.change is some(change) { parts.push(change.phrase(article)) }
      if reason.rival is some(rival) and reason.rival_change is some(change) {
        parts.push(change.phrase(rival))
      }

      "On '{reason.word}', {parts.join(" and ")}."
    }
  }
}

fn Points.phrase(self, article: Str) -> Text {
  verb = if @points > 0 { "gains" } else { "loses" }
  through = @synonym.map(word => " through '{word}'") else ""
  "{article} {verb} {@points.abs().with_noun("point", "points")}{through} ({@cause.text})"
}
