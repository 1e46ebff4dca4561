// Helpers for the tests that need a collection but no server.
import ./collection { Article, Collection }
import ./matching { Matching, matching_name }
import ./ranking { Hit }
import ./words { Query }

// Each article is its id, its title and its body.
pub fn collection_of(articles: [(Str, Str, Str)]) -> Collection {
  var made = Collection {}
  for (id, title, body) in articles { made.articles.put(id, Frozen.of(Article(title, body))) }
  made
}

pub fn with_matching(
  collection: Collection,
  forms: Bool = false,
  typos: Bool = false,
  literal: [Text] = [],
) -> Collection {
  var made = copy collection
  made.settings.put(matching_name, Frozen.of(Matching { forms, typos, literal: Set.of(literal) }))
  made
}

pub fn hits_in(collection: Collection, text: Str) -> List<Hit> {
  ranking.search(collection, Query(text)).hits
}

pub fn order(collection: Collection, text: Str) -> List<Text> {
  hits_in(collection, text).map(hit => hit.article)
}
