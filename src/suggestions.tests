import ./collection { Article }
import ./samples { collection_of }

fn ids(collection: Collection, typed: Str) -> List<Text> {
  suggest(collection, typed).map(suggestion => suggestion.article)
}

test "only the last word may be unfinished, and only titles count" {
  help =
    collection_of([("a", "Reset your password", ""), ("b", "Passport", ""), ("c", "C", "password")])
  expect ids(help, "PASS") == ["b", "a"]
  expect ids(help, "reset pa") == ["a"]
  expect ids(help, "res password").is_empty() and ids(help, " ").is_empty()
}

test "there are at most ten, and ties go by id" {
  var help = Collection {}
  for i in reverse 10..30 { help.articles.put("a{i}", Frozen.of(Article("Tax", ""))) }
  expect ids(help, "t") == List.filled_by(10, i => Text("a{i + 10}"))
}
