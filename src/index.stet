// Finds which of a collection's articles have the words of some searches. An index lasts for one
// request and has one collection, so a draft's words can't linger in what customers search.
import ./collection { Article, Collection, Mentions }
import ./words { Query }

// `article` is a place in `Index.articles`, and `length` is that article's count of words.
pub data Posting { article: Size, mentions: Mentions, length: Size }

pub type Index {
  pub readonly collection: Collection,
  pub readonly articles: List<(Text, Frozen<Article>)>,
  words: List<Text>,              // in order
  postings: List<List<Posting>>,  // for each of `words`
}
  claim identical(@articles, @collection.articles.entries())
  claim @postings.size == @words.size
  claim every place, word in @words { @postings[place] == postings_in(@articles, word) }

spec fn postings_in(articles: [(Text, Frozen<Article>)], word: Str) -> [Posting] {
  require articles.size <= 1 << 48
  claim every posting in result {
    posting.article < articles.size
      and articles[posting.article].1.mentions.get(word) == some(posting.mentions)
      and articles[posting.article].1.word_count == posting.length
  }

  claim every at in 0..articles.size {
    articles[at].1.mentions.get(word) is none or any posting in result { posting.article == at }
  }

  (_, last) = articles.last() else return []
  at = articles.size - 1
  earlier = postings_in(articles[..at], word)
  mentions = last.mentions.get(word) else return earlier
  earlier + [Posting { article: Size.of(at) else 0, mentions, length: last.word_count }]
}

// Covers the words of `queries`, and their synonyms.
pub fn Index.new(collection: Collection, queries: [Query]) -> Index {
  words = words_for(collection, queries)
  articles = collection.articles.all().to_list()
  Index { collection: copy collection, postings: postings_for(articles, words), articles, words }
}

// Cuts out the part for one of its queries, which is much quicker than reading the articles again.
pub fn Index.only(self, query: Query) -> Index {
  // So a preview ranks from the very index that a customer's search makes.
  claim identical(result, Index(@collection, [query]))

  words = words_for(@collection, [query])
  Index {
    collection: copy @collection,
    articles: @articles,
    postings: words.map(word => copy @postings_of(word)),
    words,
  }
}

fn words_for(collection: Collection, queries: [Query]) -> List<Text> {
  typed = queries.flat_map(query => query.words)
  var words = (typed + typed.flat_map(word => collection.synonyms_of(word))).sorted()
  words.dedup()
  words
}

// Going article by article keeps each one's words in the processor's cache.
fn postings_for(articles: [(Text, Frozen<Article>)], words: [Text]) -> List<List<Posting>> {
  claim result.size == words.size
  claim every place, word in words { result[place] == postings_in(articles, word) }

  var postings = List.filled(words.size, List<Posting>())
  for at, (_, article) in articles {
    invariant every i, word in words { postings[i] == postings_in(articles[..at], word) }

    for place, word in words {
      invariant every i in 0..place { postings[i] == postings_in(articles[..at + 1], words[i]) }

      mentions = article.mentions.get(word) else continue
      postings[place].push(Posting { article: at, mentions, length: article.word_count })
    }
  }

  postings
}

pub fn Index.postings_of(self, word: Str) -> [Posting] {
  from self
  claim result == postings_in(@articles, word)

  place = @words.partition_point(other => other < word)
  if place == @words.size or @words[place] != word { panic("an index is made for its searches") }
  @postings[place]
}
