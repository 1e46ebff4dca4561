fn forms(word: Str, literal: [Text] = []) -> Text {
  Matching { forms: true, typos: false, literal: Set.of(literal) }.forms_of(word).sorted().join(" ")
}

expect forms("new") == "new newed newing news newwed newwing"
expect forms("box") == "box boxed boxes boxing boxs boxxed boxxing"
expect forms("use") == "use used useed useeed useeing useing uses using"
expect forms("try") == "tried tries try tryed trying trys tryyed tryying"

// A base has three or more letters, all from a to z.
expect forms("go") == "go" and forms("2fa") == "2fa" and forms("søg") == "søg"
expect not forms("going").words().has("go") and not forms("ads").words().has("ad")

test "forms match each other, though no article has their base" {
  for (a, b) in [
    ("cancelling", "canceled"),
    ("deliveries", "deliveried"),
    ("changing", "changes"),
    ("searches", "searching"),
    ("pushes", "pushed"),
  ] {
    expect forms(a).words().has(b) and forms(b).words().has(a)
  }
}

// "news" is a form of "new" and a base of its own, but that doesn't join the two.
expect forms("news").words().has("newses") and not forms("new").words().has("newses")

expect forms("news", ["news"]) == "news"
expect forms("new", ["news"]) == "new newed newing newwed newwing"
expect Matching.exact().forms_of("new") == ["new"]
