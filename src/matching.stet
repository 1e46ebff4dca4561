// How forgiving a search is.
import json { Json }

pub type LiteralWords = Set<Text> where it.size <= 200

// A `literal` word matches only itself, and is never corrected.
pub data Matching is Json { forms: Bool, typos: Bool, literal: LiteralWords }

// There's one setting. This is its name in a draft, and its key in the store.
pub const matching_name = "all"

// What a help center has until a release sets it.
pub fn Matching.exact() -> Matching { Matching { forms: false, typos: false, literal: Set() } }

// Whether `forms` keeps to the setting. It doesn't say which words are forms of one another.
pub spec fn Matching.allows(self, word: Str, forms: [Text]) -> Bool {
  forms.size >= 1
    and forms[0] == word
    and (forms.size == 1 or (@forms and every form in forms { not @literal.has(form) }))
}

// The words that `word` matches, once each, starting with itself.
pub fn Matching.forms_of(self, word: Str) -> List<Text> {
  claim @allows(word, result)

  var matched: List<Text> = [word]
  if not @forms or @literal.has(word) { return matched }

  for base in possible_bases(word) {
    forms = forms_of_base(base)
    if not forms.has(word) { continue }
    for form in forms {
      if not @literal.has(form) { matched.push_unique(form) }
    }
  }

  matched
}

// Takes off each ending that a form may have. Some of these won't have `word` as a form.
fn possible_bases(word: Str) -> List<Text> {
  if not is_a_to_z(word) { return [] }

  var bases: List<Text> = [word]
  for (ending, replaced) in [
    ("s", ""),
    ("es", ""),
    ("d", ""),
    ("ing", "e"),
    ("ies", "y"),
    ("ied", "y"),
  ] {
    if word.strip_suffix(ending) is some(stem) { bases.push(stem + replaced) }
  }

  // These two may follow a doubled letter.
  for ending in ["ed", "ing"] {
    if word.strip_suffix(ending) is some(stem) and not stem.is_empty() {
      bases.append([stem, stem[..stem.size - 1]])
    }
  }

  bases.filter(base => base.size >= 3)
}

fn forms_of_base(base: Str) -> List<Text> {
  (start, last) = (base[..base.size - 1], base[base.size - 1..])
  var forms: List<Text> = [
    base,
    "{base}s",
    "{base}ed",
    "{base}ing",
    "{base}{last}ed",
    "{base}{last}ing",
  ]
  if ["s", "x", "z", "ch", "sh"].any(ending => base.ends_with(ending)) { forms.push("{base}es") }
  if last == "e" { forms.append(["{base}d", "{start}ing"]) }
  if last == "y" { forms.append(["{start}ies", "{start}ied"]) }
  forms
}

pub fn is_a_to_z(word: Str) -> Bool { word.bytes.all(byte => byte is 'a'..='z') }
