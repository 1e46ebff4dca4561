// The edits that tests draw, and the content that they add up to. Both models rank such content, so
// this calls none of the server's code either. Each has its own ids `I` and words `W`, and puts up
// to `n` words in a list.
pub type Few<T, n> = List<T> where it.size <= n

pub data Page<W, n> { title: W, body: Few<W, n> }
pub data Setting<W, n> { forms: Bool, typos: Bool, literal: Few<W, n> }

pub type Edit<I, W, n> =
  | write(I, Page<W, n>)
  | remove(I)
  | synonyms(W, Few<W, n>)
  | pins(Few<W, n>, Few<I, 2>)
  | matching(Setting<W, n>)

pub data Content<I: Key + Plain, W: Key + Plain + Shown, n> {
  pages: Map<I, Page<W, n>> = Map(),
  synonyms: Map<W, Few<W, n>> = Map(),
  pins: Map<Text, Few<I, 2>> = Map(),  // by `search_name`
  setting: Setting<W, n> = Setting { forms: false, typos: false, literal: [] },
}

pub fn Content.after(self, edits: [Edit<I, W, n>]) -> Content<I, W, n> {
  var content = copy self
  for change in edits {
    match change {
      :write(id, page) => content.pages[id] = page
      :remove(id) => _ = content.pages.swap_remove(id)
      :synonyms(word, also) => content.synonyms[word] = also
      :pins(words, []) => _ = content.pins.swap_remove(search_name(words))
      :pins(words, ids) => content.pins[search_name(words)] = ids
      :matching(setting) => content.setting = setting
    }
  }

  content
}

pub fn Content.pinned(self, search: [W]) -> List<I> { @pins.get(search_name(search)) else [] }

pub fn Content.has_broken_pin(self) -> Bool {
  @pins.any((_, ids) => ids.any(id => not @pages.has(id)))
}

pub fn names<T: Shown>(items: [T]) -> List<Text> { items.map(item => "{item}") }

pub fn spelled<W: Shown>(words: [W]) -> Text { names(words).join(" ") }

// A search's different words, in alphabetical order.
pub fn search_name<W: Shown>(words: [W]) -> Text { Set.of(names(words)).keys().sorted().join(" ") }
