import system { FakeDisk }
import ./samples { lisbon }

with Fs, Disk, FileInfo, FileControl = FakeDisk.new()

test "after saves that may have failed halfway, the next one works" {
  var file = TripFile.open("trip.json")
  file.save(Frozen.of(lisbon()))
  simulate(() => {
    file.save(Frozen.of(Trip.new("EUR"))) catch io.Error(_) {}
    file.save(Frozen.of(Trip.new("JPY"))) catch io.Error(_) {}
  })

  file.save(Frozen.of(lisbon()))
  expect TripFile.open("trip.json").saved.value == lisbon()
}

test "a file that has been removed is made again" {
  var file = TripFile.open("trip.json")
  file.save(Frozen.of(Trip.new("EUR")))
  io.remove("trip.json")
  file.save(Frozen.of(lisbon()))
  expect TripFile.open("trip.json").saved.value == lisbon()
}

test "a file that someone else has made or changed is left as it is, however often I try" {
  var file = TripFile.open("trip.json")
  if each(false, true) { file.save(Frozen.of(Trip.new("EUR"))) }
  theirs = each("", "shopping list", Trip.new("JPY").to_json())
  io.save("trip.json", theirs)
  for _ in 0..2 {
    expect file.save(Frozen.of(lisbon())) fails ChangedElsewhere {}
  }

  expect io.read_text("trip.json") == theirs and not file.holds(Frozen.of(lisbon()))
}
