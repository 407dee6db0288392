// Every way that names are compared. Each comparison has a key, which ignores some of the
// differences between two names. All of them ignore case, and whether an accented letter is one
// character or two.
//
//   Key             Used for                     Also ignores
//   file_key        the names in a file          spaces at either end
//   visible_key     a new name, or a blank one   spacing, and invisible characters
//   rejoined_key    a whole name in an answer    those, even between a letter and its accent
//   accentless_key  other answers, and headings  those, and accents
//   sort_key        the order of the friends     kinds of space, invisible characters and accents
//
// Spacing is the kind and the number of the spaces, so "Jo Lee" never matches "JoLee".
import text_search
import unicode
import extra/tui
import ./trip { Refusal }

const max_name_width = 12

// This lets the most names through, so that a file from before `visible_key` still opens.
pub fn file_key(name: Str) -> Text { unicode.name_key(name) }

// What a reader tells a name by, so that two friends who are typed in don't look the same.
pub fn visible_key(name: Str) -> Text { single_spaced(without_invisibles(unicode.name_key(name))) }

// An invisible character keeps an accent from joining its letter, so they're joined once it has
// gone. Nobody could see where to type that character.
fn rejoined_key(name: Str) -> Text { unicode.name_key(visible_key(name)) }

// Accents can be hard to type, and are easy to miss in a heading.
fn accentless_key(name: Str) -> Text { single_spaced(text_search.fold(rejoined_key(name))) }

// Its letters decide where a name goes, and then whether it has accents. Each space counts, as a
// character that comes before any letter. The last part differs for any two friends, so the order
// never depends on who was added first.
pub fn sort_key(name: Str) -> (Text, Bool, Text) {
  visible = without_invisibles(unicode.split_where(name, char => char.is_space()).join(" "))
  has_accents = unicode.nfd(visible).chars.any(char => unicode.category(char) is :nonspacing_mark)
  (text_search.fold(visible), has_accents, file_key(name))
}

fn without_invisibles(text: Str) -> Text {
  unicode.split_where(text, char => unicode.is_default_ignorable(char)).join("")
}

fn single_spaced(text: Str) -> Text { unicode.words(text).join(" ") }

// Takes a whole name, or else a whole name but for its accents, or else the start of one.
pub fn pick_friend(friends: [Text], text: Str) -> Size {
  // Typing a friend's whole name, as I see it, never picks someone else.
  claim if succeeds {
    every person, name in friends { visible_key(name) != visible_key(text) or result == person }
  }

  if visible_key(text).is_empty() {
    fail Refusal { message: "Type a name, or the start of one." }
  }

  typed = rejoined_key(text)
  is_whole = friends.map(name => rejoined_key(name) == typed)
  if only_fit(is_whole, "Several friends have that name. Rename one of them.") is some(person) {
    return person
  }

  plain = accentless_key(text)
  names = friends.map(name => accentless_key(name))
  only_fit(names.map(name => name == plain), "Several names fit. Type the accents too.")
    else only_fit(
      names.map(name => name.starts_with(plain)),
      "Several names start that way. Type more of the name.",
    )
    else fail Refusal { message: "Nobody on the trip has that name." }
}

// Returns the one friend who fits, or none if nobody does. Several are refused with this message.
fn only_fit(fits: [Bool], message: Str) -> Size? {
  first = try fits.find(true)
  if fits[first + 1..].has(true) { fail Refusal { message } }
  first
}

// Returns each friend's name as it's shown. A long one is cut short, unless what's left of it could
// be taken for another friend's.
pub fn short_names(friends: [Text]) -> List<Text> {
  wholes = friends.map(name => accentless_key(name))
  friends.map(name => {
    short = tui.truncate(name, max_name_width)
    left = short.strip_suffix("…") else return short
    start = accentless_key(left)
    if wholes.count(whole => whole.starts_with(start)) > 1 { name } else { short }
  })
}
