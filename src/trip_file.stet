// Keeps a trip in a file, without overwriting what anyone else has put there since it was opened.
import io
import ./trip { Trip }

pub type TripFile {
  path: Path,
  pub readonly saved: Frozen<Trip>,
  // What the file was last seen to hold, or none if it was missing.
  contents: Frozen<List<u8>>?,
  // A save that failed may still have reached the file, so finding this there isn't a conflict.
  unconfirmed: Frozen<List<u8>>? = none,
}

pub data ChangedElsewhere {}

pub ChangedElsewhere is Shown {
  fn text(self) -> LogLine { "the file has been changed by someone else" }
}

fn read_if_there(path: Path) -> List<u8>? {
  bytes = io.read(path) catch io.Error { reason: :missing, .. } { return none }
  bytes
}

// If the file is missing, this starts a new trip, and the file is made by the first change.
pub fn TripFile.open(path: Path) -> TripFile {
  bytes = read_if_there(path)
    else return TripFile { path, saved: Frozen.of(Trip.new("USD")), contents: none }

  TripFile { path, saved: Frozen.of(Trip.from_json(bytes)), contents: Frozen.of(bytes) }
}

pub fn TripFile.holds(self, trip: Frozen<Trip>) -> Bool { @unconfirmed is none and @saved == trip }

pub fn TripFile.save(edit self, trip: Frozen<Trip>) {
  bytes = Frozen.of(trip.value.to_json().into_bytes())
  path = copy @path
  io.update(path, wait: 1s, current => {
    found = current.map(held => Frozen.of(copy held))

    // A file that has gone has nothing to overwrite, so it's made again.
    if found is not none and found != @contents and found != @unconfirmed {
      fail ChangedElsewhere {}
    }

    @contents = found
    @unconfirmed = bytes
    bytes.value
  })

  @saved = trip
  @contents = bytes
  @unconfirmed = none
}

// Saves the trip unless the file is seen to have it, since `holds` only knows of the last save.
pub fn TripFile.make_sure_of(edit self, trip: Frozen<Trip>) {
  if @holds(trip) and read_if_there(@path) is some(found) and @contents == Frozen.of(found) {
    return
  }

  @save(trip)
}

// Writes the trip to a new file beside this one, under the first name that's free, and returns it.
pub fn TripFile.rescue(self, trip: Trip) -> Path {
  claim if succeeds { io.save_new(result) returned _ } else { io.save_new failed _ }

  json = trip.to_json()
  var number = 1
  loop {
    spare: Path = if number == 1 { "{@path}.unsaved" } else { "{@path}.unsaved-{number}" }
    io.save_new(spare, json, wait: 1s) catch io.Error { reason: :exists, .. } {
      number += 1
      continue
    }

    return spare
  }
}
