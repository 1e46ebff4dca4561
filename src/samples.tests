// Helpers for the tests that need a collection but no server.
import ./collection { Article, Collection }
import ./ranking
import ./words { Query }

// Each article is its id, its title and its body.
pub fn collection_of(articles: [(Str, Str, Str)]) -> Collection {
  var made = Collection {}
  for (id, title, body) in articles { made.articles.put(id, Frozen.of(Article(title, body))) }
  made
}

pub fn order(collection: Collection, query: Str) -> List<Text> {
  ranking.rank(collection, Query(query)).hits.map(hit => hit.article)
}
