// The regular plurals of English, for words in lower case.

const shortest_singular = 3

// A singular that ends with `singular` has a plural that ends with `plural` instead.
data Ending { singular: Text, plural: Text }

const endings: List<Ending> = [
  Ending { singular: "", plural: "s" },
  Ending { singular: "y", plural: "ies" },
  Ending { singular: "s", plural: "ses" },
  Ending { singular: "x", plural: "xes" },
  Ending { singular: "z", plural: "zes" },
  Ending { singular: "ch", plural: "ches" },
  Ending { singular: "sh", plural: "shes" },
  Ending { singular: "o", plural: "oes" },
]

// Each other word that could have the same singular. There's no dictionary, so "cookies" gives both
// "cookie" and "cooky".
pub fn other_forms(word: Str) -> List<Text> {
  var forms = List<Text>()
  add_singular_and_plurals(edit forms, word, word)
  for ending in endings {
    if word.strip_suffix(ending.plural) is some(stem) {
      add_singular_and_plurals(edit forms, word, "{stem}{ending.singular}")
    }
  }

  forms
}

// A name's last word also takes an "s" or an "es" that isn't regular, as in "BJs".
pub fn other_forms_ending_name(word: Str) -> List<Text> {
  other_forms(word) + ["{word}s", "{word}es"]
}

// "Shepherd's" is two words, and counts as a plural of the first.
pub fn is_detached_s(word: Str, next: Str) -> Bool { next == "s" and has_plurals(word) }

fn has_plurals(singular: Str) -> Bool { singular.char_count() >= shortest_singular }

// Leaves out `word` itself.
fn add_singular_and_plurals(edit forms: List<Text>, word: Str, singular: Str) {
  if not has_plurals(singular) { return }
  if singular != word and not forms.has(singular) { forms.push(singular) }
  for ending in endings {
    stem = singular.strip_suffix(ending.singular) else continue
    plural: Text = "{stem}{ending.plural}"
    if plural != word and not forms.has(plural) { forms.push(plural) }
  }
}

expect other_forms("mangos").has("mango") and other_forms("mangos").has("mangoes")
expect other_forms("andes").has("ande") and not other_forms("andes").has("and")
expect other_forms("ox").is_empty() and not other_forms("pies").has("py")
expect other_forms_ending_name("bj") == ["bjs", "bjes"]
