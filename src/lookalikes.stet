// Lines and brands are told apart by their names, so names that read the same have to count as one.
import unicode

// Two names have the same key if they differ only in case, in the space around their words, or in
// characters that aren't drawn.
pub fn key(name: Str) -> Text {
  drawn = unicode.split_where(name, unicode.is_default_ignorable).join("")
  unicode.name_key(unicode.words(drawn).join(" "))
}
