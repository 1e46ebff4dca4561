// Helpers for the tests that need a collection but no server.
import ./collection { Article, ArticleId, Collection }
import ./edits { Content, names, spelled }
import ./matching { Matching, matching_name }
import ./ranking { Hit }
import ./words { Query }

// Each article is its id, its title and its body.
pub fn collection_of(articles: [(Str, Str, Str)]) -> Collection {
  var made = Collection {}
  for (id, title, body) in articles { made.articles.put(id, Frozen.of(Article(title, body))) }
  made
}

pub fn with_matching(
  collection: Collection,
  forms: Bool = false,
  typos: Bool = false,
  literal: [Text] = [],
) -> Collection {
  var made = copy collection
  made.settings.put(matching_name, Frozen.of(Matching { forms, typos, literal: Set.of(literal) }))
  made
}

pub fn collection_for<I: Key + Plain + Shown, W: Key + Plain + Shown, n>(
  content: Content<I, W, n>,
) -> Collection {
  Content { pages, synonyms, pins, setting } = content
  var made = Collection {}
  for id, page in pages {
    made.articles.put("{id}", Frozen.of(Article("{page.title}", spelled(page.body))))
  }

  for word, also in synonyms { made.synonyms.put("{word}", names(also)) }
  for name, ids in pins { made.pins.put(name, ids.map(id => ArticleId("{id}"))) }
  with_matching(made, setting.forms, setting.typos, names(setting.literal))
}

pub fn hits_in(collection: Collection, text: Str) -> List<Hit> {
  ranking.search(collection, Query(text)).hits
}

pub fn order(collection: Collection, text: Str) -> List<Text> {
  hits_in(collection, text).map(hit => hit.article)
}
