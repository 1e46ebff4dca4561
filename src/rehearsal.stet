// Tries searches on two collections: the published one, and the one that would replace it.
import ./collection { Collection }
import ./ranking { Ranking, Searcher }
import ./state { CommonSearch }
import ./words { Query }

// One search's results, in the published collection and in a proposed one.
pub data Trial { before: Ranking, after: Ranking }

// Both collections, indexed once for all the searches that will be tried.
pub data Stage { published: Searcher, proposed: Searcher }

pub fn Stage.new(published: Collection, proposed: Collection, searches: [Str]) -> Stage {
  claim identical(result.published.index.collection, published)
    and identical(result.proposed.index.collection, proposed)

  queries = searches.map(text => Query(text))
  Stage { published: Searcher(published, queries), proposed: Searcher(proposed, queries) }
}

pub fn Stage.for_list(
  published: Collection,
  proposed: Collection,
  searches: [(Text, CommonSearch)],
) -> Stage {
  Stage(published, proposed, searches.map(((_, search)) => search.query[..]))
}

pub fn Stage.trial(self, text: Str) -> Trial {
  // Both sides are just what a customer would get, ties included.
  claim if ranking.search(@published.index.collection, Query(text)) returns found {
    identical(result.before, found)
  }

  claim if ranking.search(@proposed.index.collection, Query(text)) returns found {
    identical(result.after, found)
  }

  query = Query(text)
  Trial { before: @published.search(query), after: @proposed.search(query) }
}
