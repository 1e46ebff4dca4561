// Suggests titles for a search that's still being typed.
import json { Json }
import ./collection { Collection }
import ./words { words_in }

pub data Suggestion is Json { article: Text, title: Text }

const max_suggestions = 10

// A title has to have every word, though the last may be unfinished. Short titles come first, since
// more of them has been typed, and ties go by id.
pub fn suggest(collection: Collection, typed: Str) -> List<Suggestion> {
  claim every suggestion in result { collection.articles.row(suggestion.article) is not none }

  var finished = words_in(typed)
  unfinished = finished.pop() else return []
  var found = List<Suggestion>()
  for row in collection.articles.all() {
    title_words = row.value().title_words
    if finished.all(word => title_words.has(word))
        and title_words.any(word => word.starts_with(unfinished)) {
      found.push(Suggestion { article: row.key(), title: row.value().title })
    }
  }

  found.sort_by_int(suggestion => suggestion.title.char_count())
  found.truncate(max_suggestions)
  found
}
