// What a question offers, and what the answer to it is. An empty answer takes the offer.
import ./field
import ./money { Currency, Rate }
import ./spelling { visible_key }
import ./trip { Trip }

// A text is read and checked, whether it was typed or offered. The others are only offered, and are
// taken as they are, since no text picks one of two friends who look alike, or a missing rate.
pub type Answer = text(Text) | friend(Size) | rate(Rate?)

pub data Wording { label: Text, hint: Text, offer: Answer? = none }

pub fn ask_for_friend(label: Str, offered: Size?) -> Wording {
  Wording {
    label,
    hint: "The start of a name is enough.",
    offer: offered.map(person => Answer.friend(person)),
  }
}

pub fn ask_for_currency(offered: Currency) -> Wording {
  Wording { label: "Currency", hint: "Three letters, like EUR.", offer: :text(offered) }
}

pub fn ask_for_rate(currency: Currency, home: Currency, offer: Answer?) -> Wording {
  Wording { label: "1 {currency} in {home}", hint: "A rate like 1.085.", offer }
}

// What's shown of the offer while nothing is typed.
pub fn Wording.placeholder(self, trip: Trip) -> Text {
  match @offer {
    some(:text(text)) => text
    some(:friend(person)) => trip.friends[person]
    some(:rate(some(rate))) => money.show_rate(rate)
    some(:rate(none)) | none => ""
  }
}

// This is the only place where an empty answer becomes the offer. In place of a friend's name,
// anything that can't be seen counts as empty.
pub fn Answer.new(typed: Str, offer: Answer?) -> Answer {
  claim result == :text(typed) or result == offer
  claim if offer is some(:friend(_)) { (result == offer) == visible_key(typed).is_empty() }

  is_empty = if offer is some(:friend(_)) {
    visible_key(typed).is_empty()
  } else {
    typed.is_empty()
  }

  if is_empty and offer is some(offered) { offered } else { :text(typed) }
}

pub fn Answer.as_text(self) -> Str {
  :text(text) = self else panic("a friend or a rate is only offered where one is asked for")
  text
}

// This and `as_rate` may fail with a Refusal.
pub fn Answer.as_friend(self, trip: Trip) -> Size {
  claim if self is :friend(person) { succeeds and result == person }
  claim if succeeds and self is :text(text) {
    every person, name in trip.friends {
      visible_key(name) != visible_key(text) or result == person
    }
  }

  if self is :friend(person) { person } else { spelling.pick_friend(trip.friends, @as_text()) }
}

pub fn Answer.as_rate(self) -> Rate? {
  if self is :rate(rate) { rate } else { field.read_rate(@as_text()) }
}
