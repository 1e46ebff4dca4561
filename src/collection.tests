test "an article's words are found the same way among few words or many" {
  article = Article("Tax form", "fee tax tax")
  var words = Set.of<Text>(["vat", "tax"])
  for i in 0..each(0..4) { words.add("other{i}") }
  expect article.mentions_among(words) == [(1, Mentions { in_title: 1, in_body: 2 })]
}
