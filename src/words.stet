// Splits articles and searches into words, in the same way for both.
import text_search
import unicode

// Returns the runs of letters and digits in `text`, in lower case and without accents. An
// apostrophe doesn't end a word, so "can't" and "cant" are the same.
pub fn words_in(text: Str) -> List<Text> {
  visible = unicode.split_where(text, is_hidden_in_word).join("")
  folded = text_search.fold(unicode.nfc(visible)).replace("'", "")
  unicode.split_where(folded, c => not is_word_char(c)).filter_map(word => {
    if word.is_empty() { none } else { Text(word) }
  })
}

// These are the invisible marks and letters, such as the mark that ends many emoji. An invisible
// space isn't one, so it still ends a word.
fn is_hidden_in_word(c: Char) -> Bool { unicode.is_default_ignorable(c) and is_word_char(c) }

fn is_word_char(c: Char) -> Bool {
  if c == 'ℹ' { return false }  // It's the one emoji that Unicode counts as a letter.

  // Many scripts write their vowels as marks.
  unicode.is_letter(c)
    or unicode.is_digit(c)
    or unicode.category(c) is :nonspacing_mark | :spacing_mark
}

pub type QueryText = Text where it.char_count() <= 200, "must be at most 200 characters"

// Returns none unless `text` has exactly one word.
pub fn only_word(text: Str) -> Text? {
  [word] = words_in(text) else return none
  word
}

// The different words of a search, in order of spelling. Searches with the same words are one
// search, so a pin or a protection can't be missed by typing them another way.
pub data Query { words: List<Text> }

pub fn Query.new(text: Str) -> Query { Query.of(words_in(text)) }

pub fn Query.of(take words: List<Text>) -> Query {
  claim result.words.strictly_sorted((a, b) => a < b)
  claim every word in result.words { (old words).has(word) }
  claim every word in old words { result.words.has(word) }

  words.sort()
  words.dedup()
  Query { words }
}

pub fn Query.key(self) -> Text { @words.join(" ") }
