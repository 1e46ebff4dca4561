// Finds which of a collection's articles have the words of some searches. An index lasts for one
// request and has one collection, so a draft's words can't linger in what customers search.
import ./collection { Article, Collection, Mentions }
import ./words { Query }

// `article` is a place in `Index.articles`.
data Posting { article: Size, mentions: Mentions }

pub type Index {
  pub readonly collection: Collection,
  pub readonly articles: List<(Text, Frozen<Article>)>,
  words: Set<Text>,
  postings: List<List<Posting>>,  // for each of `words`
}
  claim identical(@articles, @collection.articles.entries())
  claim @postings.size == @words.size
  claim every place, postings in @postings {
    postings == postings_in(@articles, @words.key_at(place))
  }

spec fn postings_in(articles: [(Text, Frozen<Article>)], word: Str) -> [Posting] {
  require articles.size <= 1 << 48
  claim every posting in result {
    posting.article < articles.size
      and articles[posting.article].1.mentions.get(word) == some(posting.mentions)
  }

  claim every at in 0..articles.size {
    articles[at].1.mentions.get(word) is none or any posting in result { posting.article == at }
  }

  claim every j, later in result {
    every i in 0..j { result[i].article < later.article }
  }

  (_, last) = articles.last() else return []
  at = articles.size - 1
  earlier = postings_in(articles[..at], word)
  mentions = last.mentions.get(word) else return earlier
  earlier + [Posting { article: Size.of(at) else 0, mentions }]
}

// Covers the words of `queries`, their synonyms, and the forms of both.
pub fn Index.new(collection: Collection, queries: [Query]) -> Index {
  words = words_for(collection, queries)
  articles = collection.articles.all().to_list()
  Index { collection: copy collection, postings: postings_for(articles, words), articles, words }
}

// Cuts out the part for one of its queries, which is much quicker than reading the articles again.
pub fn Index.only(self, query: Query) -> Index {
  // So a preview ranks from the very index that a customer's search makes.
  claim if Index(@collection, [query]) returns alone { identical(result, alone) }

  words = words_for(@collection, [query])
  Index {
    collection: copy @collection,
    articles: @articles,
    postings: List.filled_by(words.size, place => copy @postings_of(words.key_at(place))),
    words,
  }
}

fn words_for(collection: Collection, queries: [Query]) -> Set<Text> {
  var words = Set<Text>()
  for word in Set.of(queries.flat_map(query => query.words)) {
    words.extend(collection.words_matching(word))
  }

  words
}

// Going article by article keeps each one's words in the processor's cache.
fn postings_for(articles: [(Text, Frozen<Article>)], words: Set<Text>) -> List<List<Posting>> {
  claim result.size == words.size
  claim every place, postings in result { postings == postings_in(articles, words.key_at(place)) }

  var postings = List.filled(words.size, List<Posting>())
  for at, (_, article) in articles {
    invariant every i in 0..words.size {
      postings[i] == postings_in(articles[..at], words.key_at(i))
    }

    found = article.mentions_among(words)
    for done, (place, mentions) in found {
      invariant every i in 0..words.size {
        spec is_done = any k in 0..done { found[k].0 == i }
        postings[i] == postings_in(articles[..if is_done { at + 1 } else { at }], words.key_at(i))
      }

      postings[place].push(Posting { article: at, mentions })
    }
  }

  postings
}

// How often each of the articles uses any of `forms`.
pub fn Index.mentions_of(self, forms: [Text]) -> List<Mentions> {
  claim result.size == @articles.size
  claim every at, total in result { total.are_of(@articles[at].1, forms) }

  var totals = List.filled(@articles.size, Mentions {})
  for done, form in forms {
    invariant every i, total in totals { total.are_of(@articles[i].1, forms[..done]) }

    postings = @postings_of(form)
    spec earlier = totals
    for at, posting in postings {
      invariant every i, total in totals {
        total == earlier[i] or any k in 0..at { postings[k].article == i }
      }

      invariant every k in 0..at {
        spec i = postings[k].article
        totals[i].are_of(@articles[i].1, forms[..done + 1])
      }

      totals[posting.article].add(posting.mentions)
    }
  }

  totals
}

// How many of the articles have any of `forms`.
pub fn Index.articles_with(self, forms: [Text]) -> Int {
  if forms is [word] { return @postings_of(word).size }
  @mentions_of(forms).count(mentions => mentions != Mentions {})
}

fn Index.postings_of(self, word: Str) -> [Posting] {
  from self
  claim result == postings_in(@articles, word)

  @postings[@words.position(word) else panic("an index is made for its searches")]
}
