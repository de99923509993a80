// When two services, or two answers to one question, count as the same.
import unicode

// Two names are the same if they have the same key, which ignores case, spacing and invisible
// characters.
pub fn name_key(name: Str) -> Text {
  unicode.name_key(unicode.words(visible_part(name)).join(" "))
}

fn visible_part(name: Str) -> Text {
  if name.bytes.is_ascii() { return name }  // Each edit keys every name, so this has to be quick.
  unicode.split_where(name, unicode.is_default_ignorable).join("")
}
