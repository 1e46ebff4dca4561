expect words_in("Reset your password (2FA)!") == ["reset", "your", "password", "2fa"]
expect words_in("e-mail\nlog_in") == ["e", "mail", "log", "in"]
expect words_in("can't can’t cant") == ["cant", "cant", "cant"]
expect words_in("CAFÉ Cafe\u{301} Straße") == ["cafe", "cafe", "strasse"]
expect words_in("हिन्दी मदद") == ["हिन्दी", "मदद"]
expect words_in("").is_empty() and words_in(" ?! ' ").is_empty()

expect Query("Password, reset password").key() == "password reset"
expect Query("reset password") == Query("PASSWORD reset?")

test "a search's key is the same search" (text: Text) {
  query = Query(text)
  expect Query(query.key()) == query
}

test "that holds whatever character is in a word" {
  set_time_limit(120s)
  for code in 0..0x1_0000 {
    c = Char.of(u32(code)) else continue
    query = Query("a{c} {c}")
    expect Query(query.key()) == query
  }
}

expect only_word(" Café! ") == "cafe"
expect only_word("log in") is none and only_word("?") is none

// The characters that have one of Unicode's properties.
fn chars_with(property: Str) -> List<Char> {
  bounds = unicode.property_ranges(property) else panic("there's no such property")
  var chars = List<Char>()
  for range in bounds.chunks(2) {
    for code in range[0]..=range[1] { chars.push(Char.of(u32(code)) else continue) }
  }

  chars
}

test "no emoji is a word, or part of one" {
  for c in chars_with("Extended_Pictographic") + chars_with("Emoji_Modifier") {
    for emoji in ["{c}", "{c}\u{fe0e}", "{c}\u{fe0f}", "{c}\u{fe0f}\u{200d}{c}"] {
      expect words_in("{emoji}tax{emoji}form {emoji}") == ["tax", "form"]
    }
  }
}

test "nothing invisible is a word, or sticks to the end of one" {
  for c in chars_with("Default_Ignorable_Code_Point") {
    expect words_in("{c}tax{c} {c}") == ["tax"]
  }
}

test "a mark that only picks how a character is drawn leaves its word as it was" {
  for c in chars_with("Variation_Selector") {
    expect words_in("葛{c}飾 1{c}\u{20e3}tax") == ["葛飾", "1", "tax"]
  }
}
