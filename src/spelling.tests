import ./collection { Article }
import ./forgiving_model { is_one_slip }
import ./samples { collection_of, with_matching }

// Each body is an article's.
fn help_with(bodies: [Str], forms: Bool = false, literal: [Text] = []) -> Collection {
  var made = Collection {}
  for at, body in bodies { made.articles.put("a{at}", Frozen.of(Article("X", body))) }
  with_matching(made, forms, typos: true, literal)
}

fn used(help: Collection, text: Str) -> Text {
  query = Query(text)
  Speller(help, [query]).spell(query).map(spelling => spelling.used).join(" ")
}

test "a letter may be added, dropped or changed, or two swapped, anywhere after the first" {
  help = help_with(["password"])
  for typed in "pssword passwor ppassword passwordz pzssword passworz psasword passwodr".words() {
    expect used(help, typed) == "password"
  }

  for typed in "assword apassword bassword apssword paswrd pawssord passw0rd passwørd".words() {
    expect used(help, typed) == Query(typed).key()
  }
}

test "only a word of 5 to 30 letters is corrected, though what it becomes may have 4 or 31" {
  help = help_with(["card", "a".repeat(31), "b".repeat(30), "form1"])
  expect used(help, "cardt") == "card" and used(help, "crad") == "crad"
  expect used(help, "a".repeat(30)) == "a".repeat(31)
  expect used(help, "b".repeat(31)) == "b".repeat(31)
  expect used(help, "formx") == "formx"
}

test "the word in the most articles as spelled wins, and then the first alphabetically" {
  expect used(help_with(["cart cart cart", "card", "carts", "carts"], forms: true), "cardt")
    == "card"
  expect used(help_with(["cart", "card", "cart"]), "cardt") == "cart"
  expect used(help_with(["cardts", "cart", "caadt"]), "cardt") == "caadt"
}

test "a word that finds an article, by itself, a form, a synonym or a synonym's form, stays" {
  expect used(help_with(["forms", "forum", "forum"]), "forms") == "forms"
  expect used(help_with(["formed", "forums"]), "forms") == "forums"
  expect used(help_with(["formed", "forums"], forms: true), "forms") == "forms"

  forms = each(false, true)
  var help = help_with(["papers", "forums"], forms)
  help.synonyms.put("forms", ["papers"])
  expect used(help, "forms") == "forms"
  help.synonyms.put("forms", ["paper"])
  expect used(help, "forms") == if forms { "forms" } else { "forums" }
}

test "a literal word isn't corrected, but a mistake may become one" {
  expect used(help_with(["password"], literal: ["pasword"]), "pasword") == "pasword"
  expect used(help_with(["password"], literal: ["password"]), "pasword") == "password"
}

test "nothing is corrected with typos off, or in a search that has a pin as typed" {
  var help = help_with(["password reset"])
  expect used(with_matching(help, forms: true), "pasword") == "pasword"
  help.pins.put("pasword resett", ["a0"])
  expect used(help, "resett pasword") == "pasword resett"
  expect used(help, "pasword reset") == "password reset"
}

// Every word of this length that has only a, b and z.
fn all_words(size: Int) -> List<Text> {
  if size == 0 { return [""] }
  all_words(size - 1).flat_map(start => ["a", "b", "z"].map(letter => start + letter))
}

test "the slips of a word are just the words that are one slip away, with its first letter" {
  others = [3, 4, 5, 6, 7].flat_map(size => all_words(size))
  for word in all_words(5) {
    slips = Set.of(slips_of(word))
    for other in others {
      expect slips.has(other)
        == (other == word or (other[0] == word[0] and is_one_slip(word, other)))
    }
  }
}
