// How a name is compared with another or with what was typed, and so when it can be cut short.
import text_search
import unicode
import extra/tui

const max_name_width = 12

// What a reader tells a name by, which leaves out case, spacing and invisible characters.
pub fn looks_of(name: Str) -> Text {
  visible =
    unicode.split_where(unicode.name_key(name), char => unicode.is_default_ignorable(char)).join("")
  unicode.words(visible).join(" ")
}

// The same, even if an invisible character had come between a letter and its accent.
pub fn with_accents(name: Str) -> Text { unicode.name_key(looks_of(name)) }

// Also leaves out accents, as the alphabetical order does.
pub fn without_accents(name: Str) -> Text {
  unicode.words(text_search.fold(with_accents(name))).join(" ")
}

// Returns each friend's name as it's shown. A long one is cut short, unless what's left of it could
// be taken for another friend's.
pub fn short_names(friends: [Text]) -> List<Text> {
  wholes = friends.map(name => without_accents(name))
  friends.map(name => {
    short = tui.truncate(name, max_name_width)
    left = short.strip_suffix("…") else return short
    start = without_accents(left)
    if wholes.count(whole => whole.starts_with(start)) > 1 { name } else { short }
  })
}
