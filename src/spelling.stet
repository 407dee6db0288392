// What's left of a name when it's compared with another, or with what was typed.
import unicode

// What a reader tells a name by, which leaves out case, spacing and invisible characters.
pub fn looks_of(name: Str) -> Text {
  visible =
    unicode.split_where(unicode.name_key(name), char => unicode.is_default_ignorable(char)).join("")
  unicode.words(visible).join(" ")
}
