// What's left of a name when it's compared with another, or with what was typed.
import text_search
import unicode

// What a reader tells a name by, which leaves out case, spacing and invisible characters.
pub fn looks_of(name: Str) -> Text {
  visible =
    unicode.split_where(unicode.name_key(name), char => unicode.is_default_ignorable(char)).join("")
  unicode.words(visible).join(" ")
}

// The same, even if an invisible character had come between a letter and its accent.
pub fn with_accents(name: Str) -> Text { unicode.name_key(looks_of(name)) }

// Also leaves out accents, as the alphabetical order does.
pub fn without_accents(name: Str) -> Text {
  unicode.words(text_search.fold(with_accents(name))).join(" ")
}
