// A page of search results, as it's sent.
import json { Json }
import server/http
import ./collection { Collection }
import ./ranking { page_size }
import ./words { Query, QueryText }

pub type PageSize = Int where 1 <= it <= 100

pub data Wanted is http.Query { q: QueryText, offset: u32 = 0, limit: PageSize = page_size }

// For the other lists. `from` is the `next` of the page before.
pub data Paging is http.Query { from: Text = "", limit: PageSize = 50 }

// `position` counts from 1.
pub data Result is Json { position: Int, article: Text, title: Text, pinned: Bool, score: Int }
pub data Results is Json { total: Int, results: List<Result> }

pub fn search(collection: Collection, wanted: Wanted) -> Results {
  ranked = ranking.search(collection, Query(wanted.q))
  var results = List<Result>()
  for at in Int(wanted.offset)..min(Int(wanted.offset) + wanted.limit, ranked.hits.size) {
    hit = ranked.hits[at]
    title = collection.articles.read(hit.article, article => Text(article.title))
      else panic("a hit is in the collection that was ranked")

    results.push(Result {
      position: at + 1,
      article: hit.article,
      title,
      pinned: hit.pin is not none,
      score: hit.score,
    })
  }

  Results { total: ranked.hits.size, results }
}
