expect words_in("Reset your password (2FA)!") == ["reset", "your", "password", "2fa"]
expect words_in("e-mail\nlog_in") == ["e", "mail", "log", "in"]
expect words_in("can't can’t cant") == ["cant", "cant", "cant"]
expect words_in("CAFÉ Cafe\u{301} Straße") == ["cafe", "cafe", "strasse"]
expect words_in("हिन्दी मदद") == ["हिन्दी", "मदद"]
expect words_in("").is_empty() and words_in(" ?! ' ").is_empty()

expect Query("Password, reset password").key() == "password reset"
expect Query("reset password") == Query("PASSWORD reset?")

test "a search's key is the same search" (text: Text) {
  query = Query(text)
  expect Query(query.key()) == query
}

test "that holds whatever character is in a word" {
  set_time_limit(120s)
  for code in 0..0x1_0000 {
    c = Char.of(u32(code)) else continue
    query = Query("a{c} {c}")
    expect Query(query.key()) == query
  }
}

expect only_word(" Café! ") == "cafe"
expect only_word("log in") is none and only_word("?") is none
