// Changing the home currency, which clears the rates.
import ../samples { dinner, hotel, lisbon, trip_of }
import ./screen { Screen, down, escape, home, right }

test "a new home currency leaves rows uncounted until they have rates" {
  var screen = Screen.new(dinner())
  expect screen.press("ceur\ryes\r").contains("it needs a rate for USD")
  expect screen.press("lllll.9\r").contains("30.00 USD × 0.9 = 27.00 EUR")
}

test "a word that starts with c doesn't clear the rates, and a change that I confirm is reported" {
  var screen = Screen.new(dinner())
  _ = screen.press("llllEUR\r1.1\r{home}")
  expect screen.press("cafe\r\r").contains("1 receipt, 33.00 USD") and screen.app.prompt is none
  expect screen.press("ceur\r").contains("Change USD to EUR:\nThe rates will be cleared.")
  text = screen.press("yes\r")
  expect text.contains("1 receipt, 30.00 EUR")
  expect text.contains("Changed the home currency from USD to EUR, and cleared the rates.")
  expect screen.press("u").contains("1 receipt, 33.00 USD")
}

test "only yes confirms a new home currency, and any other answer closes the question" {
  var screen = Screen.new(lisbon())
  _ = screen.press("ceur\r")
  expect screen.app.trip.value == lisbon()
  answer = each("yes\r", "YES\r", "yEs\t", "\r", "y\r", "yess\r", "no\r", "eur\r", "yes" + escape)
  _ = screen.press(answer)
  expect screen.app.prompt is none and screen.app.refusal is none
  if answer is "yes\r" | "YES\r" | "yEs\t" {
    expect screen.app.trip.home == "EUR"
  } else {
    expect screen.app.trip.value == lisbon() and screen.app.report is none
  }
}

test "there's no second question if the home currency stays, or there are no receipts" {
  (trip, typed, currency) =
    each((lisbon(), "", "USD"), (lisbon(), "usd", "USD"), (trip_of(["Ann"], []), "eur", "EUR"))
  var screen = Screen.new(trip)
  _ = screen.press("c{typed}\r")
  expect screen.app.trip.home == currency and screen.app.trip.receipts == trip.receipts
  expect screen.app.prompt is none and screen.app.report is none
}

test "whatever words I type, the rates are only cleared by a second answer of yes" (
  choices: [u8; 8],
  start: u8,
) {
  set_time_limit(120s)
  words = ["cafe", "cabs", "cash", "cyes", "Cafe", "tea", "eur", "yes", "Yes", "y", "c", ""]
  var screen = Screen.new(lisbon())
  _ = screen.press(right.repeat(start % 7))
  for choice in choices {
    _ = screen.frame_after(words[choice % words.size])
    before = screen.app
    text = screen.press(["\r", "\t", down][choice / words.size % 3])
    if screen.app.trip.home == before.trip.home { continue }

    asked = before.prompt else panic("the home currency changed without a question")
    expect asked.question is not :home_currency and asked.draft.lower_ascii() == "yes"
    expect text.contains("from {before.trip.home} to {screen.app.trip.home}, and cleared the rates")
    expect not screen.press("u").contains("nothing to undo") and screen.app.trip == before.trip
  }
}

test "a new home currency leaves a payment out until it has a rate" {
  var screen = Screen.new(hotel())
  text = screen.press("paDan\rAnn\r20.05\reur\r1.1\r" + "pcgbp\ryes\r" + "lllll0.8\r")
  expect text.contains("1 payment not counted 2 receipts, 128.00 GBP")
  expect text.contains("Balance +80.00 +48.00 -56.00 -72.00")
  text_after = screen.press("p")
  expect text_after.contains("This leaves out 1 payment") and text_after.contains("! Dan paid Ann")
  _ = screen.press("\r".repeat(5) + "0.9\r")
  expect screen.entries("paid") == ["Dan paid Ann 20.05 EUR × 0.9 = 18.05 GBP"]
  expect screen.grid().contains("Balance +61.95 +48.00 -56.00 -53.95")
}

test "with payments and no receipts, a new home currency still needs a yes" {
  var screen = Screen.new(trip_of(["Ann", "Ben"], []))
  expect screen.press("paBen\rAnn\r200\r\r").contains("0 receipts, 0.00 USD")
  expect screen.entries("pays") == ["Ann pays Ben 200.00 USD"]
  before = screen.app.trip
  expect screen.press("pceur\r").contains("Change USD to EUR:")
  _ = screen.press("no\r")
  expect screen.app.trip == before
  expect screen.press("ceur\ryes\r").contains("from USD to EUR, and cleared the rates.")
  expect screen.press("p").contains("! Ben paid Ann 200.00 USD needs a rate")
  _ = screen.press("paTea\r\r5\r" + "l\rusd\r0.9\rp")
  expect screen.entries("paid") == ["Ben paid Ann 200.00 USD × 0.9 = 180.00 EUR"]
}
