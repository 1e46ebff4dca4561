import ./samples { collection_of, hits_in, order }

test "a search finds the articles that have any of its words" {
  help = collection_of([("a", "Refunds", "Money back"), ("b", "Delivery", ""), ("c", "Tax", "")])
  expect order(help, "MONEY, delivery").sorted() == ["a", "b"]
  expect order(help, "mon").is_empty() and order(help, "").is_empty()
}

test "a title counts for more than a body" {
  help = collection_of([("a", "Billing", "refund refund"), ("b", "Refund", "billing help")])
  expect order(help, "refund") == ["b", "a"]
}

test "a rare word counts for more than a common one" {
  help = collection_of([("a", "Account", ""), ("b", "Account", ""), ("c", "Delete", "")])
  expect order(help, "delete account") == ["c", "a", "b"]
}

test "a mention counts for less in a long article" {
  help = collection_of([("a", "A", "refund" + " x".repeat(500)), ("b", "B", "refund")])
  expect order(help, "refund") == ["b", "a"]
}

test "repeating one word doesn't beat having both" {
  help = collection_of([
    ("a", "Reset", "reset ".repeat(3000)),
    ("b", "Reset password", ""),
    ("c", "Password", ""),
  ])

  expect order(help, "reset password")[0] == "b"
}

test "ties go by id, whichever article came first" {
  help = collection_of([("c", "Tax", ""), ("a", "Tax", ""), ("b", "Tax", "")])
  expect order(help, "tax") == ["a", "b", "c"]
}

test "the points are BM25's, worked out by hand" {
  // The rarity is 1000 ln(3 / 1.5), or 694. One mention at the usual length gets just that.
  help = collection_of([("a", "A", "tax" + " x".repeat(198)), ("b", "B", "")])
  expect hits_in(help, "tax")[0].score == 694

  // 694 * 5 * 2.2 / (5 + 1.2 * (0.25 + 0.75 / 200)) is 1439.2.
  expect hits_in(help, "b")[0].score == 1440
}

test "the weakest mention still finds its article" {
  expect points_for(rarity(1_000_000, 1_000_000), Mentions { in_body: 1 }, 20_000) == 1
}

test "a synonym goes one way, and only one step" {
  var help = collection_of([("a", "Refund", ""), ("b", "Repay", ""), ("c", "Credit", "")])
  help.synonyms.put("refund", ["repay"])
  help.synonyms.put("repay", ["credit"])
  expect order(help, "refund") == ["a", "b"]
  expect order(help, "repay") == ["b", "c"]
}

test "a rare synonym doesn't beat the word that was typed, and synonyms don't add up" {
  var help = collection_of([("a", "Repay credit", ""), ("b", "Repay x", ""), ("c", "Credit x", "")])
  for id in ["x", "y", "z"] { help.articles.put(id, Frozen.of(Article("Refund x", ""))) }
  help.synonyms.put("refund", ["repay", "credit"])
  expect order(help, "refund") == ["x", "y", "z", "a", "b", "c"]
  hits = hits_in(help, "refund")
  expect hits[3].score == hits[5].score
}

test "pins come first in their order, for just that search, and only if the article exists" {
  var help = collection_of([("a", "Tax form", ""), ("b", "Tax", ""), ("c", "Contact", "")])
  help.pins.put("form tax", ["c", "gone", "b"])
  expect order(help, "Tax form?") == ["c", "b", "a"]
  expect order(help, "tax form help") == ["a", "b"]
}
