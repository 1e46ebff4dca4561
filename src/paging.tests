import server/scenarios
import ./scenes { give_synonyms, open_shop_with, pin, with_server }

with scenarios

test "releases, pins and synonyms are listed in pages" {
  with_server(() => {
    ann = open_shop_with((writer, draft) => {
      for query in ["help", "buy", "pay"] { pin(writer, draft, query, ["cart"]) }
      for word in ["trolley", "bag", "basket"] { give_synonyms(writer, draft, word, ["cart"]) }
    })

    for article in ["gifts", "news"] { expect ann.delete("/articles/{article}").status() == 200 }

    for (list, field, expected) in [
      ("releases", "number", ["3", "2", "1"]),
      ("pins", "query", [`"buy"`, `"help"`, `"pay"`]),
      ("synonyms", "word", [`"bag"`, `"basket"`, `"trolley"`]),
    ] {
      first = ann.get("/{list}?limit=2")
      expect first.int_at("{list}.size") == 2
      for i in 0..2 { expect first.json_at("{list}.{i}.{field}") == expected[i] }

      last = ann.get("/{list}?limit=2&from={first.text_at("next").percent_encode()}")
      expect last.int_at("{list}.size") == 1 and last.json_at("{list}.0.{field}") == expected[2]
      expect not last.body.contains(`"next"`)
      for limit in [0, 101] { expect ann.get("/{list}?limit={limit}").status() == 400 }
    }
  })
}
