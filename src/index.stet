// Finds which of a collection's articles have the words of some searches. An index lasts for one
// request and has one collection, so a draft's words can't linger in what customers search.
import ./collection { Article, Collection, Mentions }
import ./words { Query }

// `article` is a place in `Index.articles`, and `length` is that article's count of words.
pub data Posting { article: Size, mentions: Mentions, length: Size }

pub type Index {
  pub readonly collection: read Collection,
  pub readonly articles: List<(Text, Frozen<Article>)>,
  words: List<Text>,              // in order
  postings: List<List<Posting>>,  // for each of `words`
}

// Covers the words of `queries`, and their synonyms.
pub fn Index.new(collection: Collection, queries: [Query]) -> Index {
  from collection

  typed = queries.flat_map(query => query.words)
  var words = (typed + typed.flat_map(word => collection.synonyms_of(word))).sorted()
  words.dedup()

  articles = collection.articles.all().to_list()
  Index { collection, postings: postings_for(articles, words), articles, words }
}

// Going article by article keeps each one's words in the processor's cache.
fn postings_for(articles: [(Text, Frozen<Article>)], words: [Text]) -> List<List<Posting>> {
  var postings = List.filled(words.size, List<Posting>())
  for at, (_, article) in articles {
    for place, word in words {
      mentions = article.mentions.get(word) else continue
      postings[place].push(Posting { article: at, mentions, length: article.word_count })
    }
  }

  postings
}

pub fn Index.postings_of(self, word: Str) -> [Posting] {
  from self

  place = @words.partition_point(other => other < word)
  if place == @words.size or @words[place] != word { panic("an index is made for its searches") }
  @postings[place]
}
