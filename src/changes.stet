// The changes that a draft can hold, and what each does to a collection.
import json { Json }
import ./collection { Article, ArticleId, Collection, Pins, Synonyms }

// An empty list removes what was there.
pub type Change =
  | put_article(ArticleId, Frozen<Article>)
  | remove_article(ArticleId)
  | set_synonyms(Text, Synonyms)
  | set_pins(Text, Pins)

// These names are in routes and in the store's keys.
pub type Kind = articles | synonyms | pins
pub Kind is Json

// What a change is to. A draft has at most one change for each, so their order doesn't matter.
pub data Target is Json { kind: Kind, name: Text }

pub fn Change.target(self) -> Target {
  match self {
    :put_article(id, _) | :remove_article(id) => Target { kind: :articles, name: id }
    :set_synonyms(word, _) => Target { kind: :synonyms, name: word }
    :set_pins(query, _) => Target { kind: :pins, name: query }
  }
}

// The key of a draft's change to this target.
pub fn Target.key_in(self, draft: Str) -> (Text, Text, Text) { (draft, @kind.name, @name) }

// A preview does this to a copy of the published collection, and a release to the real one.
pub fn apply_all(edit collection: Collection, changes: [Change]) {
  for change in changes {
    match change {
      :put_article(id, article) => collection.articles.put(id, article)
      :remove_article(id) => collection.articles.remove(id)
      :set_synonyms(word, also) if also.is_empty() => collection.synonyms.remove(word)
      :set_synonyms(word, also) => collection.synonyms.put(word, also)
      :set_pins(query, articles) if articles.is_empty() => collection.pins.remove(query)
      :set_pins(query, articles) => collection.pins.put(query, articles)
    }
  }
}
