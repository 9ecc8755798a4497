// The regular plurals of English, for words in lower case.

pub const shortest_singular = 3

// A singular that ends with `singular` has a plural that ends with `plural` instead.
data Ending { singular: Text, plural: Text }

const endings: List<Ending> = [
  Ending { singular: "", plural: "s" },
  Ending { singular: "y", plural: "ies" },
  Ending { singular: "s", plural: "ses" },
  Ending { singular: "x", plural: "xes" },
  Ending { singular: "z", plural: "zes" },
  Ending { singular: "ch", plural: "ches" },
  Ending { singular: "sh", plural: "shes" },
  Ending { singular: "o", plural: "oes" },
]

// The word itself, and then each other that could have the same singular. There's no dictionary, so
// "cookies" gives both "cookie" and "cooky".
pub fn forms_of(word: Str) -> List<Text> {
  var forms: List<Text> = [word]
  add_singular_and_plurals(edit forms, word)
  for ending in endings {
    if word.strip_suffix(ending.plural) is some(stem) {
      add_singular_and_plurals(edit forms, "{stem}{ending.singular}")
    }
  }

  forms
}

fn add_singular_and_plurals(edit forms: List<Text>, singular: Str) {
  if singular.char_count() < shortest_singular { return }
  if not forms.has(singular) { forms.push(singular) }
  for ending in endings {
    stem = singular.strip_suffix(ending.singular) else continue
    plural: Text = "{stem}{ending.plural}"
    if not forms.has(plural) { forms.push(plural) }
  }
}

expect forms_of("mangos").has("mango") and forms_of("mangos").has("mangoes")
expect forms_of("andes").has("ande") and not forms_of("andes").has("and")
expect forms_of("ox") == ["ox"] and not forms_of("pies").has("py")
