// What a search runs against. The published collection is saved, and a proposed one is a copy of it
// with a draft applied.
import server/store

// An article's id is chosen by its writer and is part of its address, as in "reset-password".
pub type ArticleId = Text where is_article_id(it), "must be 1 to 80 of a-z, 0-9 and -"

pub type Title = Text
  where not it.is_blank() and it.char_count() <= 200, "must be 1 to 200 characters"

pub type Body = Text where it.size <= 20_000, "must be at most 20,000 bytes"

fn is_article_id(text: Str) -> Bool {
  1 <= text.size <= 80 and text.bytes.all(byte => byte is 'a'..='z' | '0'..='9' | '-')
}

pub data Article { title: Title, body: Body }

pub data Collection { articles: store.Table<Text, Article> = store.Table() }
pub Collection is store.Tables
