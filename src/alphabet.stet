// The order that the friends are shown in. The trip keeps them in the order that they were added,
// and that's what breaks the ties in the arithmetic, so that a name never moves a cent.
import ./spelling { sort_key }

// Everyone has just one place, and nobody's name belongs before that of someone ahead of them.
pub spec fn is_order_of(names: [Text], people: [Size]) -> Bool {
  people.size == names.size
    and (every person in people { person < names.size })
    and (every person in 0..names.size { people.has(person) })
    and every later, person in people {
      every earlier in 0..later {
        people[earlier] != person and sort_key(names[people[earlier]]) <= sort_key(names[person])
      }
    }
}

// Returns the positions of these names, in alphabetical order.
pub fn order_of(names: [Text]) -> List<Size> {
  claim is_order_of(names, result)

  keys = names.map(name => sort_key(name))
  people: List<Size> = List.filled_by(names.size, person => person)
  people.sorted_by(person => keys[person])
}
