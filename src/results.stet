// A page of search results, as it's sent.
import json { Json }
import server/http
import ./collection { Collection }
import ./paging { PageSize }
import ./ranking { Hit, page_size }
import ./spelling { Spelling }
import ./words { Query, QueryText }

pub data Wanted is http.Query { q: QueryText, offset: u32 = 0, limit: PageSize = page_size }

// `position` counts from 1.
pub data Result is Json { position: Int, article: Text, title: Text, pinned: Bool, score: Int }

// `corrections` is left out if there are none.
pub data Results is Json { total: Int, results: List<Result>, corrections: List<Spelling>? }

pub fn search(collection: Collection, wanted: Wanted) -> Results {
  // A page is the part of the ranking that was asked for, in the same order.
  claim if ranking.search(collection, Query(wanted.q)) returns found {
    result.total == found.hits.size
      and result.results.size == max(0, min(wanted.limit, found.hits.size - wanted.offset))
      and follows(result.results, found.hits, wanted.offset)
  }

  // Neither a pin nor a word brings back an article that has been taken down.
  claim every shown in result.results { collection.articles.row(shown.article) is not none }

  // Every page lists just the words that were corrected.
  claim if ranking.search(collection, Query(wanted.q)) returns found {
    spec made = found.spellings.filter(it => it.used != it.typed)
    if made.size == 0 {
      result.corrections is none
    } else {
      result.corrections is some(shown) and shown == made
    }
  }

  ranked = ranking.search(collection, Query(wanted.q))
  var results = List<Result>()
  for at in Int(wanted.offset)..min(Int(wanted.offset) + wanted.limit, ranked.hits.size) {
    invariant results.size == at - wanted.offset

    hit = ranked.hits[at]
    title = collection.articles.read(hit.article, article => Text(article.title))
      else panic("a hit is in the collection that was ranked")

    results.push(Result {
      position: at + 1,
      article: hit.article,
      title,
      pinned: hit.pin is not none,
      score: hit.score,
    })
  }

  corrections = ranked.spellings.filter(it => it.used != it.typed)
  Results {
    total: ranked.hits.size,
    results,
    corrections: if corrections.is_empty() { none } else { corrections },
  }
}

spec fn follows(results: [Result], hits: [Hit], offset: Int) -> Bool {
  every at, shown in results {
    hits.get(offset + at) is some(hit)
      and shown.position == offset + at + 1
      and shown.article == hit.article
      and shown.score == hit.score
  }
}
