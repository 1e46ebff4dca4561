// A slow, plain help center with forgiving search, written from the rules in README.md. It calls
// none of the server's code. Its words are forms and slips of one another, which model.tests's
// aren't, and it has just four articles, so that a word is often in none of them.
import ./edits { Content, Few }

pub type Word =
  | car
  | cars
  | care
  | cared
  | caring
  | card
  | cards
  | cart
  | carts
  | cardt
  | carst
  | darts

pub type Id = a | b | c | d

pub type FewWords = Few<Word, 2>
pub type Search = List<Word> where 1 <= it.size <= 3
pub type Page = edits.Page<Word, 2>
pub type Setting = edits.Setting<Word, 2>
pub type Edit = edits.Edit<Id, Word, 2>
pub type FewEdits = Few<Edit, 4>

pub data Model { content: Content<Id, Word, 2> = Content {} }

pub fn Model.after(self, made: [Edit]) -> Model { Model { content: @content.after(made) } }

// A search's different words, in alphabetical order.
pub fn distinct(words: [Word]) -> List<Word> { Set.of(words).keys().sorted_by(word => word.name) }

const letters = "abcdefghijklmnopqrstuvwxyz"

fn is_form(word: Str, base: Str) -> Bool {
  if base.size < 3 or not base.bytes.all(byte => letters.has(byte)) { return false }
  (start, last) = (base[..base.size - 1], base[base.size - 1..])
  ["", "s", "ed", "ing"].any(ending => word == base + ending)
    or ["ed", "ing"].any(ending => word == base + last + ending)
    or (["s", "x", "z", "ch", "sh"].any(ending => base.ends_with(ending)) and word == base + "es")
    or (last == "e" and (word == base + "d" or word == start + "ing"))
    or (last == "y" and (word == start + "ies" or word == start + "ied"))
}

// A form starts with all of its base but the last letter, so this tries every such base.
pub fn share_a_base(word: Str, other: Str) -> Bool {
  for size in 0..=word.size {
    for letter in letters.chars {
      base = "{word[..size]}{letter}"
      if is_form(word, base) and is_form(other, base) { return true }
    }
  }

  false
}

const are_forms: List<List<Bool>> =
  Word.all.map(word => Word.all.map(other => share_a_base(word.name, other.name)))

// Once what they start and end with is set aside, just the slip is left.
pub fn is_one_slip(word: Str, other: Str) -> Bool {
  var a = word.char_list(), b = other.char_list()
  for _ in 0..2 {
    while not a.is_empty() and a.last() == b.last() { _ = (a.pop(), b.pop()) }
    (a, b) = (a.reversed(), b.reversed())
  }

  max(a.size, b.size) == 1 or (a.size == 2 and a.reversed() == b)
}

fn Model.matches(self, word: Word, other: Word) -> Bool {
  is_literal = @content.setting.literal.has(word) or @content.setting.literal.has(other)
  word == other or (@content.setting.forms and not is_literal and are_forms[Int(word)][Int(other)])
}

fn Model.mentions(self, page: Page, word: Word) -> Int {
  page.body.count(it => @matches(word, it)) + if @matches(word, page.title) { 5 } else { 0 }
}

fn Model.weight(self, word: Word) -> Int {
  having = @content.pages.count((_, page) => @mentions(page, word) > 0)
  (1000.0 * (F64(@content.pages.size + 1) / (F64(having) + 0.5)).ln()).ceil().to_int()
    else panic("too large")
}

fn Model.bm25(self, page: Page, word: Word, weight: Int) -> Int {
  n = @mentions(page, word)
  (weight * n * 4400).ceil_div(2000 * n + 600 + 9 * (1 + page.body.size))
}

pub fn Model.points(self, id: Id, word: Word) -> Int {
  page = @content.pages.get(id) else return 0
  var best = @bm25(page, word, @weight(word))
  for synonym in @content.synonyms.get(word) else [] {
    best = max(best, @bm25(page, synonym, (min(@weight(synonym), @weight(word)) + 1) / 2))
  }

  best
}

fn Model.articles_with(self, word: Word) -> Int {
  @content.pages.count((_, page) => page.title == word or page.body.has(word))
}

// What's searched for in place of one of a search's words.
pub fn Model.used(self, word: Word, search: [Word]) -> Word {
  if not @content.setting.typos
      or @content.setting.literal.has(word)
      or not 5 <= word.name.size <= 30 {
    return word
  }

  has_pin = not @content.pinned(search).is_empty()
  if has_pin or Id.all.any(id => @points(id, word) > 0) { return word }
  near = Word.all.filter(it => {
    @articles_with(it) > 0 and it.name[0] == word.name[0] and is_one_slip(word.name, it.name)
  })

  near.sorted_by(it => (-@articles_with(it), it.name)).first() else word
}

// Each result's id and score.
pub fn Model.results(self, search: [Word]) -> List<(Id, Int)> {
  words = distinct(search.map(word => @used(word, search)))
  pinned = @content.pinned(words)
  Id.all
    .map(id => (id, words.sum(word => @points(id, word))))
    .filter(((id, score)) => @content.pages.has(id) and (score > 0 or pinned.has(id)))
    .sorted_by(((id, score)) => (pinned.find(id) else pinned.size, -score, id.name))
}

// Each is a typed word and its correction.
pub fn Model.corrections(self, search: [Word]) -> List<(Text, Text)> {
  distinct(search)
    .filter(word => @used(word, search) != word)
    .map(word => (Text(word.name), Text(@used(word, search).name)))
}
