// What a search runs against. The published collection is saved, and a proposed one is a copy of it
// with a draft applied.
import server/store
import ./changes { Target }
import ./matching { Matching, matching_name }
import ./words { words_in }

// An article's id is chosen by its writer and is part of its address, as in "reset-password".
pub type ArticleId = Text where is_article_id(it), "must be 1 to 80 of a-z, 0-9 and -"

pub type Title = Text
  where not it.is_blank() and it.char_count() <= 200, "must be 1 to 200 characters"

pub type Body = Text where it.size <= 20_000, "must be at most 20,000 bytes"

fn is_article_id(text: Str) -> Bool {
  1 <= text.size <= 80 and text.bytes.all(byte => byte is 'a'..='z' | '0'..='9' | '-')
}

// How often an article uses one word.
pub data Mentions { in_title: u32 = 0, in_body: u32 = 0 }

pub fn Mentions.add(edit self, more: Mentions) {
  @in_title += more.in_title
  @in_body += more.in_body
}

// An article's words are counted once, as it's drafted, and saved with it.
pub data Article {
  title: Title,
  body: Body,
  title_words: List<Text>,
  word_count: Size,
  mentions: Map<Text, Mentions>,
}

pub fn Article.new(take title: Title, take body: Body) -> Article {
  (title_words, body_words) = (words_in(title), words_in(body))
  var mentions = Map<Text, Mentions>()
  for word in title_words { mentions.get_or_insert(word, Mentions {}).in_title += 1 }
  for word in body_words { mentions.get_or_insert(word, Mentions {}).in_body += 1 }
  word_count = title_words.size + body_words.size
  Article { title, body, title_words, word_count, mentions }
}

pub spec fn Article.in_title(self, forms: [Text]) -> Int {
  forms.sum(form => @mentions.get(form)?.in_title else 0)
}

pub spec fn Article.in_body(self, forms: [Text]) -> Int {
  forms.sum(form => @mentions.get(form)?.in_body else 0)
}

pub spec fn Mentions.are_of(self, article: Article, forms: [Text]) -> Bool {
  @in_title == article.in_title(forms) and @in_body == article.in_body(forms)
}

// How often it uses any of `forms`.
pub fn Article.mentions_of(self, forms: [Text]) -> Mentions {
  claim result.are_of(self, forms)

  var total = Mentions {}
  for form in forms {
    if @mentions.get(form) is some(mentions) { total.add(mentions) }
  }

  total
}

// Finds which of `words` it has, and gives each by its position there. It goes through whichever
// has fewer, since a search looks for a few words and a preview may look for millions.
pub fn Article.mentions_among(self, words: Set<Text>) -> List<(Int, Mentions)> {
  claim every (place, mentions) in result {
    0 <= place < words.size and @mentions.get(words.key_at(place)) == some(mentions)
  }

  claim every place in 0..words.size {
    not @mentions.has(words.key_at(place)) or any it in result { it.0 == place }
  }

  claim result.all_distinct(it => it.0)

  var found = List<(Int, Mentions)>()
  if words.size <= @mentions.size {
    for place in 0..words.size {
      invariant every it in found { it.0 < place }

      if @mentions.get(words.key_at(place)) is some(mentions) { found.push((place, mentions)) }
    }
  } else {
    for word, mentions in @mentions {
      invariant every it in found { 0 <= it.0 < words.size and not _rest.has(words.key_at(it.0)) }
      invariant every i in 0..words.size {
        if @mentions.has(words.key_at(i)) and not _rest.has(words.key_at(i)) {
          any it in found { it.0 == i }
        }
      }

      if words.position(word) is some(place) { found.push((place, mentions)) }
    }
  }

  found
}

// The other words that a search for some word also finds.
pub type Synonyms = List<Text> where it.size <= 5

// The articles that come first for some search, in this order, whatever their words are.
pub type Pins = List<ArticleId> where it.size <= 10, "must have at most 10 articles"

// Articles are Frozen so that a search, which reads them all, doesn't copy them.
pub data Collection {
  articles: store.Table<Text, Frozen<Article>> = store.Table(),
  synonyms: store.Table<Text, Synonyms> = store.Table(),          // by the word that's searched for
  pins: store.Table<Text, Pins> = store.Table(),                  // by `Query.key`
  settings: store.Table<Text, Frozen<Matching>> = store.Table(),  // by `matching_name`
}

pub Collection is store.Tables

pub fn Collection.has(self, target: Target) -> Bool {
  match target.kind {
    :articles => @articles.has(target.name)
    :synonyms => @synonyms.has(target.name)
    :pins => @pins.has(target.name)
    :matching => @settings.has(target.name)
  }
}

pub fn Collection.synonyms_of(self, word: Str) -> Synonyms {
  claim result == (@synonyms.row(word) else [])

  @synonyms.get(word) else []
}

pub fn Collection.matching(self) -> Frozen<Matching> {
  @settings.get(matching_name) else Frozen.of(Matching.exact())
}

// Every word that finds an article in a search for `word`.
pub fn Collection.words_matching(self, word: Str) -> List<Text> {
  claim result.has(word)
  claim every synonym in @synonyms_of(word) { result.has(synonym) }

  matching = @matching()
  matching.forms_of(word) + @synonyms_of(word).flat_map(synonym => matching.forms_of(synonym))
}

// Whether `rule` is true of each row that's been added, edited or removed since `before`.
pub inline fn Collection.all_changes(self, before: Collection, rule: fn(Target) -> Bool) -> Bool {
  // A new table won't compile until it's listed here.
  Collection { articles, synonyms, pins, settings } = self
  articles.all_changes(before.articles, (id, _, _) => rule(Target(:articles, id)))
    and synonyms.all_changes(before.synonyms, (word, _, _) => rule(Target(:synonyms, word)))
    and pins.all_changes(before.pins, (query, _, _) => rule(Target(:pins, query)))
    and settings.all_changes(before.settings, (name, _, _) => rule(Target(:matching, name)))
}
