// The changes that a draft can hold, and what each does to a collection.
import json { Json }
import ./collection { Article, ArticleId, Collection, Pins, Synonyms }
import ./matching { Matching, matching_name }

// An empty list removes what was there.
pub type Change =
  | put_article(ArticleId, Frozen<Article>)
  | remove_article(ArticleId)
  | set_synonyms(Text, Synonyms)
  | set_pins(Text, Pins)
  | set_matching(Frozen<Matching>)

// These names are in routes and in the store's keys.
pub type Kind = articles | synonyms | pins | matching
pub Kind is Json

// What a change is to. A draft has at most one change for each, so their order doesn't matter.
pub data Target is Json { kind: Kind, name: Text }

pub fn Target.new(kind: Kind, name: Str) -> Target { Target { kind, name } }

pub fn Change.target(self) -> Target {
  match self {
    :put_article(id, _) | :remove_article(id) => Target { kind: :articles, name: id }
    :set_synonyms(word, _) => Target { kind: :synonyms, name: word }
    :set_pins(query, _) => Target { kind: :pins, name: query }
    :set_matching(_) => Target { kind: :matching, name: matching_name }
  }
}

// The store's keys are saved as plain texts. Only these functions make them or take them apart.
pub type TargetKey = (Text, Text)
pub type ChangeKey = (Text, Text, Text)

pub fn Target.key(self) -> TargetKey { (@kind.name, @name) }

// The key of a draft's change to this target.
pub fn Target.key_in(self, draft: Str) -> ChangeKey { (draft, @kind.name, @name) }

pub fn draft_id(key: ChangeKey) -> Str { key.0 }

// The claims about the store use these keys too, so they rest on this.
pub proof fn keys_never_collide(a: Target, b: Target, draft: Str) {
  claim (a.key() == b.key()) == (a == b)
  claim (a.key_in(draft) == b.key_in(draft)) == (a == b)
  claim draft_id(a.key_in(draft)) == draft
}

// Whether the collection is as this change asks.
pub spec fn has_change(collection: Collection, change: Change) -> Bool {
  match change {
    :put_article(id, article) => identical(collection.articles.row(id), some(article))
    :remove_article(id) => collection.articles.row(id) is none
    :set_synonyms(word, also) => match collection.synonyms.row(word) {
      some(listed) => listed == also and also.size > 0
      none => also.size == 0
    }
    :set_pins(query, articles) => match collection.pins.row(query) {
      some(listed) => listed == articles and articles.size > 0
      none => articles.size == 0
    }
    :set_matching(setting) => identical(collection.settings.row(matching_name), some(setting))
  }
}

pub spec fn agree_on(a: Collection, b: Collection, target: Target) -> Bool {
  Target { kind, name } = target
  match kind {
    :articles => identical(a.articles.row(name), b.articles.row(name))
    :synonyms => identical(a.synonyms.row(name), b.synonyms.row(name))
    :pins => identical(a.pins.row(name), b.pins.row(name))
    :matching => identical(a.settings.row(name), b.settings.row(name))
  }
}

pub spec fn Change.is_to(self, target: Target) -> Bool {
  Target { kind, name } = target
  match self {
    :put_article(id, _) | :remove_article(id) => kind is :articles and name == id
    :set_synonyms(word, _) => kind is :synonyms and name == word
    :set_pins(query, _) => kind is :pins and name == query
    :set_matching(_) => kind is :matching and name == matching_name
  }
}

spec fn has_one_per_target(changes: [Change]) -> Bool {
  every a in changes {
    every b in changes { a.target() != b.target() or identical(a, b) }
  }
}

// A preview does this to a copy of the published collection, and a release to the real one.
pub fn apply_all(edit collection: Collection, changes: [Change]) {
  claim every target: Target {
    agree_on(collection, old collection, target) or any change in changes { change.is_to(target) }
  }

  claim if has_one_per_target(changes) {
    every change in changes { has_change(collection, change) }
  }

  for change in changes {
    match change {
      :put_article(id, article) => collection.articles.put(id, article)
      :remove_article(id) => collection.articles.remove(id)
      :set_synonyms(word, also) if also.is_empty() => collection.synonyms.remove(word)
      :set_synonyms(word, also) => collection.synonyms.put(word, also)
      :set_pins(query, articles) if articles.is_empty() => collection.pins.remove(query)
      :set_pins(query, articles) => collection.pins.put(query, articles)
      :set_matching(setting) => collection.settings.put(matching_name, setting)
    }
  }
}

// Whether `after` is just `before`, less the article and its places in pins.
pub spec fn is_without(after: Collection, before: Collection, article: ArticleId) -> Bool {
  after.articles.row(article) is none and every name: Text {
    (name == article or agree_on(after, before, Target { kind: :articles, name }))
      and agree_on(after, before, Target { kind: :synonyms, name })
      and agree_on(after, before, Target { kind: :matching, name })
      and if before.pins.row(name) is some(pinned) and pinned.has(article) {
        spec others = pinned.filter(id => id != article)
        match after.pins.row(name) {
          some(left) => left == others and others.size > 0
          none => others.size == 0
        }
      } else {
        agree_on(after, before, Target { kind: :pins, name })
      }
  }
}

// The changes that take an article down: its removal, and then each pin that lists it, by name.
pub fn takedown_of(collection: Collection, article: ArticleId) -> List<Change> {
  claim has_one_per_target(result)
  claim result.size > 0 and result[0].is_to(Target { kind: :articles, name: article })
  claim every query: Text {
    if collection.pins.row(query) is some(pinned) and pinned.has(article) {
      any change in result { change.is_to(Target { kind: :pins, name: query }) }
    }
  }

  claim every change in result {
    match change {
      :remove_article(id) => id == article
      :set_pins(query, left) => collection.pins.row(query) is some(pinned)
        and pinned.has(article)
        and left == pinned.filter(id => id != article)
      else => false
    }
  }

  var changes: List<Change> = [:remove_article(article)]
  for (query, pinned) in collection.pins.all().to_list() {
    if pinned.has(article) {
      changes.push(:set_pins(query, pinned.filter(id => id != article)))
    }
  }

  changes
}
