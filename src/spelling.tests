import ./app { App }
import ./prompt
import ./samples

test "accents are ignored in a name just as they are in the order, in any script" {
  names = ["Søren", "Strauß", "İpek", "Άννα", "Йо", "\u{1112}\u{1161}\u{11ab}a", "Zed"]
  trip = samples.trip_of(names, [])
  for person, typed in ["soren", "STRAUSS", "ipek", "ΑΝΝΑ", "и\u{306}", "한"] {
    expect pick_friend(trip.friends, typed) == person
  }

  expect pick_friend(trip.friends, "Ио") fails Refusal { .. }
}

type Choices = List<u8> where it.size <= 3

// README.md's rule for naming a friend, for names whose forms are known.
fn model_pick(friends: [samples.Name], typed: samples.Name, offered: Size) -> Size? {
  if typed.seen.is_empty() { return offered }
  for fits in [
    friends.map(friend => friend.seen == typed.seen),
    friends.map(friend => friend.plain == typed.plain),
    friends.map(friend => friend.plain.starts_with(typed.plain)),
  ] {
    if fits.has(true) {
      return if fits.count(it => it) == 1 { fits.find(true) } else { none }
    }
  }

  none
}

test "however the names are written, an answer picks the friend that a plain model does" (
  names: [Choices; 6],
  answers: [Choices; 12],
) {
  var trip = samples.trip_of(["Zed"], [])
  var friends: List<samples.Name> = [samples.Name { entered: "Zed", seen: "zed", plain: "zed" }]
  for choices in names {
    name = samples.name_of(choices)
    trip.add_friend(name.entered) catch _ { continue }
    friends.push(name)
  }

  trip.add_receipt("Taxi")
  var app = App.new(trip)
  for choices in names[..] + answers[..] {
    (typed, offered) = (samples.name_of(choices), app.trip.receipts[0].payer)
    app.move_to(0, 1)
    prompt.edit_cell(edit app, typed.entered)
    if model_pick(friends, typed, offered) is some(person) {
      prompt.submit(edit app)
      expect app.trip.receipts[0].payer == person
    } else {
      expect prompt.submit(edit app) fails Refusal { .. }
    }
  }
}
