// The order that the friends are shown in. The trip keeps them in the order that they were added,
// and that's what breaks the ties in the arithmetic, so that a name never moves a cent.
import text_search
import unicode

// Its letters decide where a name goes, and then whether it has accents. The last part differs for
// any two friends, so the order never depends on who was added first.
pub fn sort_key(name: Str) -> (Text, Bool, Text) {
  spaced = unicode.split_where(name, char => char.is_space()).join(" ")
  visible = unicode.split_where(spaced, char => unicode.is_default_ignorable(char)).join("")
  has_accents = unicode.nfd(visible).chars.any(char => unicode.category(char) is :nonspacing_mark)
  (text_search.fold(visible), has_accents, unicode.name_key(name))
}

// Everyone has just one place, and nobody's name belongs before that of someone ahead of them.
pub spec fn is_order_of(names: [Text], people: [Size]) -> Bool {
  people.size == names.size
    and (every person in people { person < names.size })
    and (every person in 0..names.size { people.has(person) })
    and every later, person in people {
      every earlier in 0..later {
        people[earlier] != person and sort_key(names[people[earlier]]) <= sort_key(names[person])
      }
    }
}

// Returns the positions of these names, in alphabetical order.
pub fn order_of(names: [Text]) -> List<Size> {
  claim is_order_of(names, result)

  keys = names.map(name => sort_key(name))
  people: List<Size> = List.filled_by(names.size, person => person)
  people.sorted_by(person => keys[person])
}
