// A slow, plain help center, written from README.md. It calls none of the server's code, and its
// words are few, so that generated articles often compete and tie.
import ./edits { Content, Few }

pub type Word = fee | form | tax

// There are enough to run past the first page.
pub type Id = a | b | c | d | e | f | g | h | i | j | k | l | m | n | o | p

pub type FewWords = Few<Word, 4>
pub type Page = edits.Page<Word, 4>
pub type Edit = edits.Edit<Id, Word, 4>
pub type FewEdits = Few<Edit, 4>

// A search is a set of words, so its number has a bit for each.
pub type Search = Int where 1 <= it <= 7

// Keeps to the first `count` ids, so that edits often meet on one.
pub fn Id.among(self, count: Int) -> Id { Id.all[Int(self) % count] }

pub fn edit_among(change: Edit, count: Int) -> Edit {
  match change {
    :write(id, page) => :write(id.among(count), page)
    :remove(id) => :remove(id.among(count))
    :synonyms(_, _) | :matching(_) => change
    :pins(words, ids) => :pins(words, ids.map(id => id.among(count)))
  }
}

// An article for every id. They're copies of four pages, so there are long runs of ties.
pub data Crowd { pages: [Page; 4], picks: [u8; 16] }

pub fn Crowd.edits(self) -> List<Edit> {
  Id.all.map(id => Edit.write(id, @pages[(Int(id) + @picks[Int(id)]) % 4]))
}

pub fn words_of(search: Int) -> List<Word> {
  Word.all.filter(word => ((search >> Int(word)) & 1) == 1)
}

// It ignores the setting, since none of its words is a form of another, or long enough to correct.
pub data Model { content: Content<Id, Word, 4> = Content {} }

pub fn Model.after(self, made: [Edit]) -> Model { Model { content: @content.after(made) } }

// The names of the searches whose pins list the article.
pub fn Model.pinning(self, id: Id) -> List<Text> {
  @content.pins.filter_map((name, ids) => if ids.has(id) { name } else { none })
}

pub fn Model.without(self, id: Id) -> Model {
  var content = copy @content
  _ = content.pages.swap_remove(id)
  for name, ids in @content.pins { content.pins[name] = ids.filter(it => it != id) }
  Model { content }
}

fn Model.weight(self, word: Word) -> Int {
  having = @content.pages.count((_, page) => page.title == word or page.body.has(word))
  (1000.0 * (F64(@content.pages.size + 1) / (F64(having) + 0.5)).ln()).ceil().to_int()
    else panic("too large")
}

fn bm25(page: Page, word: Word, weight: Int) -> Int {
  n = page.body.count(it => it == word) + if page.title == word { 5 } else { 0 }

  // Both sides are multiplied by 2,000.
  (weight * n * 4400).ceil_div(2000 * n + 600 + 9 * (1 + page.body.size))
}

pub fn Model.points(self, id: Id, word: Word) -> Int {
  page = @content.pages.get(id) else return 0
  var best = bm25(page, word, @weight(word))
  for synonym in @content.synonyms.get(word) else [] {
    best = max(best, bm25(page, synonym, (min(@weight(synonym), @weight(word)) + 1) / 2))
  }

  best
}

pub fn Model.score(self, id: Id, search: Int) -> Int {
  words_of(search).sum(word => @points(id, word))
}

pub fn Model.order(self, search: Int) -> List<Id> {
  var order = List<Id>()
  for id in @content.pinned(words_of(search)) {
    if @content.pages.has(id) { order.push_unique(id) }
  }

  for id in Id.all.sorted_by(it => (-@score(it, search), it.name)) {
    if @score(id, search) > 0 { order.push_unique(id) }
  }

  order
}

pub fn position_in(order: [Id], id: Id) -> Int? { order.find(id).map(at => at + 1) }
