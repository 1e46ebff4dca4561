// How forgiving a search is.
import json { Json }

pub type LiteralWords = Set<Text> where it.size <= 200

// A `literal` word matches only itself, and is never corrected.
pub data Matching is Json { forms: Bool, typos: Bool, literal: LiteralWords }

// There's one setting. This is its name in a draft, and its key in the store.
pub const matching_name = "all"

// What a help center has until a release sets it.
pub fn Matching.exact() -> Matching { Matching { forms: false, typos: false, literal: Set() } }
