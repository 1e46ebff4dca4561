import ./forgiving_model { share_a_base }

fn forms(word: Str, literal: [Text] = []) -> Text {
  Matching { forms: true, typos: false, literal: Set.of(literal) }.forms_of(word).sorted().join(" ")
}

expect forms("new") == "new newed newing news newwed newwing"
expect forms("box") == "box boxed boxes boxing boxs boxxed boxxing"
expect forms("use") == "use used useed useeed useeing useing uses using"
expect forms("try") == "tried tries try tryed trying trys tryyed tryying"

// A base has three or more letters, all from a to z.
expect forms("go") == "go" and forms("2fa") == "2fa" and forms("søg") == "søg"
expect not forms("going").words().has("go") and not forms("ads").words().has("ad")

test "forms match each other, though no article has their base" {
  for (a, b) in [
    ("cancelling", "canceled"),
    ("deliveries", "deliveried"),
    ("changing", "changes"),
    ("searches", "searching"),
    ("pushes", "pushed"),
  ] {
    expect forms(a).words().has(b) and forms(b).words().has(a)
  }
}

// "news" is a form of "new" and a base of its own, but that doesn't join the two.
expect forms("news").words().has("newses") and not forms("new").words().has("newses")

expect forms("news", ["news"]) == "news"
expect forms("new", ["news"]) == "new newed newing newwed newwing"
expect Matching.exact().forms_of("new") == ["new"]

type Letter = b | c | d | e | h | i | s | x | y | z
type Stem = List<Letter> where 1 <= it.size <= 4

test "a word matches just the words that share a base with it" (letters: Stem) {
  set_time_limit(2m)
  stem = letters.map(letter => letter.name).join("")
  var words = List<Text>()
  for middle in ["", stem[stem.size - 1..], "e", "i", "y"] {
    for ending in ["", "s", "d", "es", "ed", "ing"] { words.push_unique(stem + middle + ending) }
  }

  for word in words {
    matched = Matching { ..Matching.exact(), forms: true }.forms_of(word)
    for other in words + matched {
      expect matched.count(it => it == other)
        == if other == word or share_a_base(word, other) { 1 } else { 0 }
    }
  }
}
