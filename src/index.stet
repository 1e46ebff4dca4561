// Finds which of a collection's articles have the words of some searches. An index lasts for one
// request and has one collection, so a draft's words can't linger in what customers search.
import ./collection { Article, Collection, Mentions }
import ./words { Query }

// `article` is a place in `Index.articles`, and `length` is that article's count of words.
pub data Posting { article: Size, mentions: Mentions, length: Size }

pub type Index {
  pub readonly collection: Collection,
  pub readonly articles: List<(Text, Frozen<Article>)>,
  words: Set<Text>,
  postings: List<List<Posting>>,  // for each of `words`
}
  claim identical(@articles, @collection.articles.entries())
  claim @postings.size == @words.size
  claim every place, postings in @postings {
    postings == postings_in(@articles, @words.key_at(place))
  }

spec fn postings_in(articles: [(Text, Frozen<Article>)], word: Str) -> [Posting] {
  require articles.size <= 1 << 48
  claim every posting in result {
    posting.article < articles.size
      and articles[posting.article].1.mentions.get(word) == some(posting.mentions)
      and articles[posting.article].1.word_count == posting.length
  }

  claim every at in 0..articles.size {
    articles[at].1.mentions.get(word) is none or any posting in result { posting.article == at }
  }

  (_, last) = articles.last() else return []
  at = articles.size - 1
  earlier = postings_in(articles[..at], word)
  mentions = last.mentions.get(word) else return earlier
  earlier + [Posting { article: Size.of(at) else 0, mentions, length: last.word_count }]
}

// Covers the words of `queries`, and their synonyms.
pub fn Index.new(collection: Collection, queries: [Query]) -> Index {
  words = words_for(collection, queries)
  articles = collection.articles.all().to_list()
  Index { collection: copy collection, postings: postings_for(articles, words), articles, words }
}

// Cuts out the part for one of its queries, which is much quicker than reading the articles again.
pub fn Index.only(self, query: Query) -> Index {
  // So a preview ranks from the very index that a customer's search makes.
  claim identical(result, Index(@collection, [query]))

  words = words_for(@collection, [query])
  Index {
    collection: copy @collection,
    articles: @articles,
    postings: words.map(word => copy @postings_of(word)),
    words,
  }
}

fn words_for(collection: Collection, queries: [Query]) -> Set<Text> {
  typed = queries.flat_map(query => query.words)
  Set.of(typed + typed.flat_map(word => collection.synonyms_of(word)))
}

// Going article by article keeps each one's words in the processor's cache.
fn postings_for(articles: [(Text, Frozen<Article>)], words: Set<Text>) -> List<List<Posting>> {
  claim result.size == words.size
  claim every place, postings in result { postings == postings_in(articles, words.key_at(place)) }

  var postings = List.filled(words.size, List<Posting>())
  for at, (_, article) in articles {
    invariant every i in 0..words.size {
      postings[i] == postings_in(articles[..at], words.key_at(i))
    }

    for (place, mentions) in article.mentions_among(words) {
      postings[place].push(Posting { article: at, mentions, length: article.word_count })
    }
  }

  postings
}

pub fn Index.postings_of(self, word: Str) -> [Posting] {
  from self
  claim result == postings_in(@articles, word)

  @postings[@words.position(word) else panic("an index is made for its searches")]
}
