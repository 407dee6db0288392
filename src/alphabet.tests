import unicode

fn sorted(names: [Text]) -> List<Text> { order_of(names).map(person => names[person]) }

// The names are in order, and come out that way whichever of them was typed first.
fn check_order(names: [Text]) {
  for start in 0..names.size {
    typed = names[start..] + names[..start]
    expect sorted(typed) == names and sorted(typed.reversed()) == names
  }
}

test "case and accents are ignored" {
  check_order(["Ann", "ben", "Émile", "Eve", "Zoe"])
  check_order(["Ida", "İpek", "Ivo", "Łukasz", "Luz", "Øystein", "Pia", "Strauß", "Straut"])
  check_order(["Ed", "E\u{301}mile", "Eve", "\u{200e}Fay", "Gus"])
}

test "a space comes before any letter, and a name before a longer one that starts with it" {
  check_order(["Ann", "Ann Lee", "anna", "Renata", "Rene", "René", "Renee"])
  check_order(["Jo", "Jo  Zed", "Jo\u{a0}Lee", "Jo Ng", "Joan"])
}

test "every kind of space comes before the letters, and every invisible character is skipped" {
  for code in 0..0x10000 {
    char = Char.of(u32(code)) else continue
    if char.is_space() { check_order(["Jo Kim", "Jo{char}Lee", "Jo Ng", "Joan"]) }
    if unicode.is_default_ignorable(char) { check_order(["Joan", "Jo{char}e", "Joé", "Jon"]) }
  }
}

test "if only accents tell two names apart, the one that has none comes first" {
  (plain, accented) = each(
    ("rene", "RENÉ"),
    ("RENE", "re\u{301}ne"),
    ("soren", "Søren"),
    ("o’neil", "O’Néil"),
    ("Αννα", "Άννα"),
  )
  check_order([plain, accented])
}

test "anything else goes by its Unicode number" {
  check_order([
    "10", "2", "Ann Lee", "Ann-Marie", "Anna", "Renè", "René", "Zoe", "Ωμέγα", "Яна", "李",
  ])
}

// Each character, and its place in the alphabet, as README.md orders the friends.
const letters: List<(Text, Int)> = [
  (" ", 0),
  ("a", 1),
  ("A", 1),
  ("e", 5),
  ("E", 5),
  ("o", 15),
  ("Z", 26),
  ("å", 1),
  ("É", 5),
  ("e\u{300}", 5),
  ("Ø", 15),
  ("ž", 26),
]

type Word = List<u8> where 1 <= it.size <= 3

fn spelled(word: Word) -> Text {
  word.map(choice => letters[choice % letters.size].0).join("")
}

fn places(word: Word) -> List<Int> { word.map(choice => letters[choice % letters.size].1) }

test "any names come out as a plain model of the alphabet has them" (words: [Word; 30]) {
  names: List<Text> = words.map(word => spelled(word))
  order = order_of(names)
  expect order.sorted() == List.filled_by(names.size, person => person)
  for place in 1..order.size {
    (first, second) = (order[place - 1], order[place])
    expect places(words[first]) <= places(words[second])
    if places(words[first]) == places(words[second]) and names[second].is_ascii() {
      expect names[first].is_ascii()
    }
  }
}
