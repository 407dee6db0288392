// When a name is cut short, and which friend an answer names.
import unicode
import extra/tui
import ../samples { dollars, hotel, trip_of, with_payments }
import ../trip { Trip }
import ./screen { Screen, end, escape, home, paste, right }

fn as_seen(text: Str) -> Text {
  unicode
    .split_where(text, char => unicode.is_default_ignorable(char))
    .join("")
    .words()
    .list()
    .join(" ")
}

// Whole, unless it's too long and nobody else's name starts with what would be left.
fn model_heading(names: [List<u8>], person: Size) -> Text {
  whole = samples.name_of(names[person]).entered
  short = tui.truncate(whole, 12)
  left = List
      .filled_by(names[person].size, size => samples.name_of(names[person][..size]))
      .first_where(start => "{start.entered}…" == short)
    else return short

  others = (names[..person] + names[person + 1..]).map(name => samples.name_of(name))
  if others.any(other => other.plain.starts_with(left.plain)) { whole } else { short }
}

// Gives this answer as a receipt's payer, and as each friend in a payment. The other friend is Zed.
fn check_pick(names: [Str], typed: Str, expected: Size?) {
  trip = trip_of(names + ["Zed"], ["Taxi | Zed | 30"])
  zed = names.size
  for (before, after) in [("l\r", ""), ("aTea\r", ""), ("pa", "Zed\r5\r\r"), ("paZed\r", "5\r\r")] {
    var screen = Screen.new(trip)
    _ = screen.press(before + typed)
    (asked, unanswered) = (screen.app.prompt, screen.app.trip)
    _ = screen.press("\r")
    person = expected else {
      expect screen.app.refusal is not none
      expect screen.app.prompt == asked and screen.app.trip == unanswered
      continue
    }

    _ = screen.press(after)
    if screen.app.page is :receipts {
      expect screen.app.trip.receipts[screen.app.cursor.row].payer == person
    } else {
      payment = if before == "pa" { dollars(person, zed, 5) } else { dollars(zed, person, 5) }
      expect screen.app.trip.payments == [Frozen.of(payment)]
    }
  }
}

test "a long name is cut short only if it can still be told from the others" {
  names = ["Christopher Adams", "Christopher Brown", "Maximiliana Wolf"]
  var screen = Screen.new(trip_of(names, ["Taxi | Christopher B | 30"]), (120, 24))
  text = screen.press("")
  expect text.contains("Rate Christopher Adams Christopher Brown Maximiliana…\n")
  expect text.contains("1 Taxi Christopher Brown 30.00")
  expect text.contains("In USD Christopher Adams Christopher Brown Maximiliana…\n")
}

test "names that start alike are shown whole, however they were typed or pasted" {
  (first, second) = each(
    ("\u{200e}Christopher Lee", "Christopher Long"),
    ("José María García", "Jose\u{301} Mari\u{301}a Lo\u{301}pez"),
    ("Anne\u{a0}Marie Jones", "Anne Marie Smith"),
    ("Mary-Elizabeth Jones", "mary-elizabeth Smith"),
  )
  var screen = Screen.new(trip_of([first, second], ["Tea | {first} | 3", "Bus | {second} | 3"]))
  visible = first.replace("\u{200e}", "")
  text = screen.press("").replace("\u{200e}", "")
  expect text.contains("1 Tea {visible} 3.00") and text.contains("2 Bus {second} 3.00")
  expect text.contains("In USD {visible} {second}\n") and text.contains("Rate {visible}")
  expect screen.press(end).replace("\u{200e}", "").lines()[2].ends_with(second)
}

test "however long names are written, a cut one can't be taken for another" (drawn: [[u8; 6]; 4]) {
  set_time_limit(120s)
  var trip = Trip.new("USD"), names = List<List<u8>>()
  for choices in drawn {
    // Most of each name is the letter o, so that they often start alike.
    name = [u8(6)] + choices[..1] + List.filled(8, u8(6)) + choices[1..] + [u8(6)]
    trip.add_friend(samples.name_of(name).entered) catch _ { continue }
    names.push(name)
  }

  trip.add_receipt("Tea")
  var screen = Screen.new(trip, (140, 24))
  headings = screen.app.friend_order.value.map(person => as_seen(model_heading(names, person)))
  lines = screen.press(right).lines().map(line => as_seen(line))
  expect lines.has("Receipt Payer Amount Tip Cur Rate {headings.join(" ")}")
  expect lines.has("In USD {headings.join(" ")}") and Set.of(headings).size == names.size
  for heading in headings {
    expect as_seen(screen.selection_after("")) == heading
    _ = screen.press(" ")
  }
}

test "a heading follows the names beside it, as they're added, renamed and undone" {
  var screen = Screen.new(trip_of(["Christopher Long"], ["Tea | Chris | 3"]))
  for (keys, headings) in [
    ("fchristopher Lee\r\r", "christopher Lee Christopher Long"),
    (end + "hnAl\r", "Al Christopher…"),
    ("u", "christopher Lee Christopher Long"),
    ("u", "Christopher…"),
  ] {
    text = screen.press(keys)
    expect text.contains("Rate {headings}\n") and text.contains("In USD {headings}\n")
  }
}

test "a start that two long names share is refused, and one alone is still cut" {
  check_pick(["Christopher Long", "\u{200e}Christopher Lee"], "Chris", none)
  var screen = Screen.new(trip_of(["Christopher Long", "Ben"], ["Tea | Chris | 3"]))
  text = screen.press("")
  expect text.contains("Rate Ben Christopher…\n1 Tea Christopher… 3.00")
  expect text.contains("In USD Ben Christopher…\n")
}

test "a friend who was pasted with an invisible character is picked by the name that I see" {
  var screen = Screen.new(Trip.new("USD"))
  _ = screen.press("\r" + paste(each("\u{200e}Ann", "Ann\u{200e}")) + "\rAnna\rBen\r\r")
  ann = screen.app.trip.friends[0]
  _ = screen.press("aDinner\rAnn\r90\rp")
  expect screen.app.repayments().map(line => (line.payer, line.receiver, line.cents))
    == [("Anna", ann, 3000), ("Ben", ann, 3000)]

  _ = screen.press("aBen\rAnn\r30\r\r")
  expect screen.app.trip.payments == [Frozen.of(dollars(2, 0, 30))]
  expect screen.app.repayments().map(line => line.payer) == ["Anna"]
}

test "spacing is ignored when I name a friend" {
  names = ["Ann  Lee", "Ann Leeson", "Bo\u{a0}Yang"]
  for person, typed in ["ann lee", "Ann Lees", "Bo Y"] { check_pick(names, typed, person) }
  check_pick(names, "Ann L", none)
}

test "a whole name comes first, then one without its accents, and then the start of one" {
  set_time_limit(120s)
  names = ["José", "Joseph", "Émile", "Eve", "René", "Rene"]
  for (typed, person) in [("Jose", 0), ("Josep", 1), ("Emile", 2), ("Rene", 5), ("rené", 4)] {
    check_pick(names, typed, Size(person))
  }

  for typed in ["Jos", "E", "Ren", "Renè", "Kim"] { check_pick(names, typed, none) }
}

test "friends who look alike in an older file can't be named, but an empty answer keeps one" {
  names = trip_of(["Ann", "Bea", "Cat"], ["Taxi | Bea | 30"])
  json = with_payments(names, [dollars(1, 0, 5)]).to_json().replace("Bea", "Ann\u{200e}")
  var screen = Screen.new(Trip.from_json(json))
  empty = each("", " ", paste("\u{200b}")) + "\r"
  _ = screen.press("l\r{empty}" + "aTea\r{empty}9\r" + "p{end}\r{empty}{empty}7\r\r")
  expect screen.app.trip.receipts.map(receipt => receipt.payer) == [1, 1]
  expect screen.app.trip.payments == [Frozen.of(dollars(1, 0, 7))]
  expect screen.press("aAnn\r").contains("Who paid: Ann\nSeveral friends have that name.")
}

test "an empty answer is refused if no friend is offered" {
  var screen = Screen.new(hotel())
  _ = screen.press(each("pa", "paAnn\r"))
  asked = screen.app.prompt
  _ = screen.press("\r")
  expect screen.app.refusal is not none and screen.app.prompt == asked
}

test "a double space counts in the order but not in a name, and accents count in both" {
  var screen = Screen.new(Trip.new("USD"))
  _ = screen.press("\rSören\rJo Lee\rSøren\rJo  Zed\r\r" + "aTea\r\r3\r")
  expect screen.press("").contains("Rate Jo Zed Jo Lee Søren Sören\n")
  expect screen.selection_after("{home}l\rSÖREN\rh") == "Sören"
  expect screen.selection_after("\rjo zed\rh") == "Jo  Zed"
  for (keys, refusal) in [
    ("\rSoren\r", "Several names fit. Type the accents too."),
    ("\rsør\r", "Several names start that way. Type more of the name."),
    ("fjo zed\r", "Jo Zed is already on the trip."),
  ] {
    expect screen.press(keys).contains(refusal)
    _ = screen.press(escape)
  }

  expect screen.press("fSoren\r\r").contains("In USD Jo Zed Jo Lee Soren Søren Sören\n")
}

test "a name whose accent is parted from its letter is new, but an answer can't tell it apart" {
  var screen = Screen.new(trip_of(["René"], ["Tea"]))
  _ = screen.press("f" + paste("Rene\u{200d}\u{301}") + "\r\r")
  expect screen.app.trip.friends.size == 2
  expect screen.press("l\rRené\r").contains("Several friends have that name.")
}

test "a long name is cut in a heading and in a report, and is whole in the list of payments" {
  var screen = Screen.new(trip_of(["Maximiliana Wolfenstein", "Ben"], ["Tea | Max | 30"]))
  expect screen.press("").contains("Rate Ben Maximiliana…\n")
  expect screen.press("p\r\r").contains("Recorded: Ben paid Maximiliana Wolfens… 15.00 USD.")
  expect screen.entries("paid") == ["Ben paid Maximiliana Wolfenstein 15.00 USD"]
}
