import ./samples { collection_of }

test "a takedown removes the article, and then takes it out of its pins in order of name" {
  var published = collection_of([("a", "A", ""), ("tax", "Tax", ""), ("z", "Z", "")])
  published.pins.put("vat", ["z", "tax", "a"])
  published.pins.put("tax", ["a"])
  published.pins.put("duty", ["tax"])

  changes = takedown_of(published, "tax")
  expect changes.map(change => change.target().name) == ["tax", "duty", "vat"]
  apply_all(edit published, changes)
  expect published.articles.all().keys() == ["a", "z"]
  expect published.pins.all().map(row => "{row.key()}: {row.value().join(" ")}")
    == ["tax: a", "vat: z a"]
}
