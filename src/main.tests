// These tests run the real main on a simulated machine, where waiting takes no time.
import tasks
import unix
import extra/tui
import server/scenarios {
  HostProcess, becomes_true, main_host, read_file, remove_file, run_command, start_command,
  write_file,
}
import ./samples { dinner, hotel, lisbon }
import ./trip { Trip }

// Runs the scene on a machine that has just this file.
fn with_trip(path: Str, trip: Trip, scene: fn()) {
  scenarios.run(main, autostart: false, files: [(path, trip.to_json())], scene)
}

fn trip_in(path: Str) -> Trip {
  text = read_file(path) else panic("{path} is missing")
  Trip.from_json(text) catch e { panic("{path} is damaged: {e}") }
}

fn titles_in(path: Str) -> List<Text> { trip_in(path).receipts.map(receipt => receipt.title) }

fn first_amount_in(path: Str) -> Text { trip_in(path).receipts[0].amount.text() }

fn screen(process: HostProcess, rows: Size = 24) -> Text {
  var pane = tui.Pane.new(80, rows, 0)
  _ = pane.push(process.terminal_output().bytes)
  pane.frame(0).text()
}

fn words_on(process: HostProcess) -> Text { screen(process).words().list().join(" ") }

// What was printed once the shell's screen was back.
fn printed_lines(process: HostProcess) -> List<Text> {
  var pane = tui.Pane.new(200, 24, 0)
  _ = pane.push(process.terminal_output().bytes)
  pane.frame(0).text().lines().filter(line => not line.is_blank()).map(line => "{line}")
}

// Types the keys, and waits for the screen to show the text.
fn press(process: HostProcess, keys: Str, expected: Str) {
  process.type_text(keys)
  expect becomes_true(5s, () => screen(process).contains(expected))
}

// Starts the program on this file, or with no argument, and waits until it shows the trip.
fn open(file: Str? = none) -> HostProcess {
  receipts = trip_in(file else "trip.json").receipts.size.with_noun("receipt", "receipts")
  process = start_command(file else "", has_terminal: true)
  press(process, "", receipts)
  process
}

test "a new trip is kept in trip.json, and is there the next time" with scenarios {
  scenarios.run(main, autostart: false, () => {
    first = start_command("", has_terminal: true)
    first.type_text("eur\rAnn\rBen\r\raTaxi\rb\r30\rq")
    expect first.wait_for_exit(5s) == 0
    press(start_command("trip.json", has_terminal: true), "p", "Ann  pays  Ben  15.00 EUR")
  })
}

test "a percentage tip follows the amount in a later run, and a tip in money doesn't"
    with scenarios {
  with_trip("trip.json", dinner(), () => {
    first = open()
    first.type_text("lll10%\rq")
    expect first.wait_for_exit(5s) == 0

    second = open()
    press(second, "ll300\r", "1 receipt, 330.00 USD")
    words = words_on(second)
    expect words.contains("Ann 300.00 10% USD") and words.contains("+220.00 -110.00 -110.00")
    press(second, "3\rhh60\r", "1 receipt, 63.00 USD")
  })
}

test "payments are saved as they're made, and the next run has the same list" with scenarios {
  with_trip("trip.json", hotel(), () => {
    first = start_command("", has_terminal: true)
    press(first, "pjj\r30\r", "Recorded")
    _ = tasks.sleep(250ms)
    first.signal(:kill)

    second = start_command("", has_terminal: true)
    press(second, "p", "Dan  paid  Ann  30.00 USD")
    expect words_on(second)
      .contains("Cat pays Ann 10.00 USD Cat pays Ben 60.00 USD Dan pays Ann 60.00 USD")
  })
}

// The program saved this before it sorted the friends, apart from the spacing.
const unsorted_file = `{"home": "USD", "friends": ["Zoe", "ben", "Émile", "Ann"], "receipts": [`
  + `{"stet_version": 2, "title": "Hotel", "payer": 0, "amount": 100.00, "tip": {"money": 0.00},`
  + ` "currency": "USD", "rate": 1.0000000000,`
  + ` "cells": ["blank", "blank", {"fixed": 70.00}, {"fixed": 30.00}]},`
  + `{"stet_version": 2, "title": "Taxi", "payer": 1, "amount": 60.00, "tip": {"money": 0.00},`
  + ` "currency": "USD", "rate": 1.0000000000,`
  + ` "cells": ["blank", "blank", "blank", {"shares": 1}]}], "payments": [], "kept_list": []}`

test "an older file is shown in alphabetical order, and quitting leaves it alone" with scenarios {
  scenarios.run(main, autostart: false, files: [("trip.json", unsorted_file)], () => {
    process = start_command("", has_terminal: true)
    press(process, "", "2 receipts")
    grid = words_on(process)
    expect grid.contains("Rate Ann ben Émile Zoe 1 Hotel Zoe 100.00 · USD 1 =30.00 · =70.00 ·")
    expect grid.contains("In USD Ann ben Émile Zoe")
    expect grid.contains("Balance -90.00 +60.00 -70.00 +100.00")

    press(process, "p", "3 payments square everyone")
    expect words_on(process)
      .contains("Ann pays Zoe 90.00 USD Émile pays ben 60.00 USD Émile pays Zoe 10.00 USD")
    process.type_text("q")
    expect process.wait_for_exit(5s) == 0 and read_file("trip.json") == unsorted_file
  })
}

test "only looking makes no file" with scenarios {
  scenarios.run(main, autostart: false, () => {
    process = start_command("", has_terminal: true)
    process.type_text("\r\rq")
    expect process.wait_for_exit(5s) == 0 and read_file("trip.json") is none
  })
}

test "Ctrl-C saves the last change" with scenarios {
  with_trip("lisbon.json", lisbon(), () => {
    process = open("lisbon.json")
    process.type_text("x\x03")
    expect process.wait_for_exit(5s) == 130 and titles_in("lisbon.json").size == 3
  })
}

test "SIGTERM saves the last change, and puts the shell's screen back" with scenarios {
  with_trip("lisbon.json", lisbon(), () => {
    process = open("lisbon.json")
    press(process, "x", "3 receipts")
    process.signal(:term)
    expect process.wait_for_exit(5s) == 143 and titles_in("lisbon.json").size == 3
    expect process.terminal_output().contains("\x1b[?1049l")
  })
}

test "a change is on the disk within a quarter of a second, even while keys keep coming"
    with scenarios {
  keys = each("", "l", " ")
  with_trip("lisbon.json", lisbon(), () => {
    process = open("lisbon.json")
    process.type_text("xl")
    for _ in 0..5 {
      _ = tasks.sleep(50ms)
      process.type_text(keys)
    }

    process.signal(:kill)
    expect titles_in("lisbon.json").size == 3
  })
}

test "of two copies that edit at once, one saves and the other says that it can't" with scenarios {
  with_trip("lisbon.json", lisbon(), () => {
    (first, second) = (open("lisbon.json"), open("lisbon.json"))
    first.type_text("aTea\r\r3\r")
    second.type_text("aBus\r\r4\r")
    _ = tasks.sleep(5s)

    warning = "Not saved: the file has been changed by someone else"
    has_first_won = titles_in("lisbon.json").has("Tea")
    expect titles_in("lisbon.json").has("Bus") != has_first_won
    expect screen(first).contains(warning) != has_first_won
    expect screen(second).contains(warning) == has_first_won

    loser = if has_first_won { second } else { first }
    loser.type_text("q")
    expect loser.wait_for_exit(5s) == 1 and titles_in("lisbon.json").has("Tea") == has_first_won
    expect titles_in("lisbon.json.unsaved").has(if has_first_won { "Bus" } else { "Tea" })
  })
}

test "a trip that another copy kept from being saved goes to a new file, which one line names"
    with scenarios {
  with_trip("lisbon.json", dinner(), () => {
    (first, second) = (open("lisbon.json"), open("lisbon.json"))
    first.type_text("aTaxi\r\r20\rq")
    expect first.wait_for_exit(5s) == 0
    theirs = read_file("lisbon.json")

    second.type_text("aLunch\r\r15\rq")
    expect second.wait_for_exit(5s) == 1
    expect printed_lines(second) == [
      "trip: can't save the trip: the file has been changed by someone else."
        + " It's in lisbon.json.unsaved",
    ]
    expect titles_in("lisbon.json") == ["Dinner", "Taxi"] and read_file("lisbon.json") == theirs
    press(start_command("lisbon.json.unsaved", has_terminal: true), "", "2 Lunch")
    expect titles_in("lisbon.json.unsaved") == ["Dinner", "Lunch"]
  })
}

test "closing the terminal keeps my trip under the next free name, if its file was replaced"
    with scenarios {
  with_trip("lisbon.json", dinner(), () => {
    write_file("lisbon.json.unsaved", hotel().to_json())
    process = open("lisbon.json")
    process.type_text("aTaxi\r\r20\r")
    expect becomes_true(5s, () => titles_in("lisbon.json").size == 2)
    write_file("lisbon.json", lisbon().to_json())
    process.signal(:hup)
    expect process.wait_for_exit(5s) == 129
    expect titles_in("lisbon.json.unsaved-2") == ["Dinner", "Taxi"]
    expect read_file("lisbon.json") == lisbon().to_json()
    expect read_file("lisbon.json.unsaved") == hotel().to_json()
  })
}

test "if the whole folder has gone, my trip is printed" with scenarios {
  with_trip("trips/lisbon.json", dinner(), () => {
    process = open("trips/lisbon.json")
    process.type_text("aTaxi\r\r20\r")
    expect becomes_true(5s, () => titles_in("trips/lisbon.json").size == 2)
    mine = read_file("trips/lisbon.json") else panic("it was saved")
    remove_file("trips/lisbon.json")
    main_host().edit_disk(disk => disk.folders.clear())
    process.type_text("q")
    expect process.wait_for_exit(5s) == 1
    output = process.terminal_output().replace("\r\n", "\n")
    expect output.contains(mine) and output.contains("so it's printed above")
  })
}

fn open_and_save_40() -> HostProcess {
  process = open()
  process.type_text("ll40\r")
  expect becomes_true(5s, () => first_amount_in("trip.json") == "40.00")
  process
}

const control_z = "\x1a"

// Waits for the shell's screen, and then keeps the program stopped.
fn suspend_after(process: HostProcess, keys: Str) {
  seen = process.terminal_output().size
  process.type_text(keys + control_z)
  for _ in 0..5000 {
    if process.terminal_output()[seen..].contains("\x1b[?1049l") { return process.signal(:stop) }
    _ = tasks.sleep(1ms)
  }

  panic("it wasn't suspended")
}

test "a change just before Ctrl-Z is in the file while the program is suspended" with scenarios {
  with_trip("trip.json", dinner(), () => {
    process = open()
    press(process, "ll90\rh", "90.00 USD")
    expect becomes_true(5s, () => first_amount_in("trip.json") == "90.00")
    suspend_after(process, "120\r")
    _ = tasks.sleep(15s)
    expect first_amount_in("trip.json") == "120.00"

    process.signal(:cont)
    press(process, "", "1 receipt, 120.00 USD")
    press(process, "u", "1 receipt, 90.00 USD")
  })
}

test "whatever I did, and however recently, suspending leaves the file as quitting would"
    with scenarios {
  set_time_limit(120s)
  keys = each("", "x", "ll5\r", "aTea\r", "fGus\r", "p5\r", "x?", "xu", "ceur\ryes\rp\r")
  pause = each(0ms, 120ms, 199ms, 201ms)

  // The spacing shows whether the file has been written at all.
  start = dinner().to_json() + "\n"
  scenarios.run(main, autostart: false, files: [("trip.json", start)], () => {
    quitter = open()
    quitter.type_text(keys + "\x03")
    expect quitter.wait_for_exit(5s) == 130
    expected = read_file("trip.json")

    write_file("trip.json", start)
    process = open()
    process.type_text(keys)
    _ = tasks.sleep(pause)
    suspend_after(process, "")
    process.signal(:kill)
    expect read_file("trip.json") == expected
  })
}

test "if the save before Ctrl-Z fails, it suspends anyway, and warns me as soon as I return"
    with scenarios {
  is_full = each(false, true)
  with_trip("trip.json", dinner(), () => {
    process = open()
    if is_full {
      main_host().edit_disk(disk => disk.free_bytes = 0)
    } else {
      write_file("trip.json", "shopping list")
    }

    before = read_file("trip.json")
    suspend_after(process, "ll120\r")
    expect read_file("trip.json") == before
    process.signal(:cont)
    _ = tasks.sleep(20ms)
    expect screen(process).contains("Not saved") and screen(process).contains("120.00 USD")
  })
}

test "if the file is replaced after my last save, quitting keeps my trip and says why"
    with scenarios {
  with_trip("trip.json", dinner(), () => {
    process = open_and_save_40()
    write_file("trip.json", lisbon().to_json())
    process.type_text("q")
    expect process.wait_for_exit(5s) == 1 and read_file("trip.json") == lisbon().to_json()
    expect read_file("trip.json.unsaved") == dinner().to_json().replace("30.00", "40.00")
    expect process.terminal_output().contains("the file has been changed by someone else")
  })
}

test "if the file is removed after my last save, quitting writes it again" with scenarios {
  with_trip("trip.json", dinner(), () => {
    process = open_and_save_40()
    remove_file("trip.json")
    process.type_text("q")
    expect process.wait_for_exit(5s) == 0 and first_amount_in("trip.json") == "40.00"
  })
}

test "a file that's removed while I only look stays removed" with scenarios {
  with_trip("trip.json", dinner(), () => {
    process = open()
    remove_file("trip.json")
    process.type_text("q")
    expect process.wait_for_exit(5s) == 0 and read_file("trip.json") is none
  })
}

type Event = look | change | undo | wait | remove | replace(Other)
type Other = nothing | junk | another_trip
type Stop = quit | control_c | terminate | hang_up

test "whatever happens to the file, a trip that I changed ends up in it or in a new one beside it"
    with scenarios {
  set_time_limit(120s)
  edits: List<List<Event>> = [[:look], [:change], [:change, :wait, :undo]]
  mishaps: List<Event> = [
    :look,
    :remove,
    :replace(:nothing),
    :replace(:junk),
    :replace(:another_trip),
  ]
  events = each(edits) + [each(Event.look, Event.wait), each(mishaps)] + each(edits)
  stop = each(Stop.all)
  with_trip("trip.json", dinner(), () => {
    process = open()
    var amounts: List<Int> = [30]
    var has_changed = false, is_removed = false, theirs: Text? = none
    for index, event in events {
      match event {
        :look => process.type_text("pp\r\r\x1b[H")
        :change => {
          process.type_text("ll{40 + index}\r\x1b[H")
          amounts.push(40 + index)
          has_changed = true
        }
        :undo => {
          process.type_text("u\x1b[H")
          if amounts.size > 1 { _ = amounts.pop() }
        }
        :wait => _ = tasks.sleep(1s)
        :remove => {
          remove_file("trip.json")
          (theirs, is_removed) = (none, true)
        }
        :replace(other) => {
          text: Text = match other {
            :nothing => ""
            :junk => "shopping list"
            :another_trip => lisbon().to_json()
          }

          write_file("trip.json", text)
          theirs = text
        }
      }
    }

    press(process, "?", "Anywhere in the grid")
    match stop {
      :quit => process.type_text("q")
      :control_c => process.type_text("\x03")
      :terminate => process.signal(:term)
      :hang_up => process.signal(:hup)
    }

    is_lost = has_changed and theirs is not none
    expect process.wait_for_exit(5s) == match stop {
      :terminate => 143
      :hang_up => 129
      _ if is_lost => 1
      :quit => 0
      :control_c => 130
    }

    mine = dinner().to_json().replace("30.00", "{amounts[amounts.size - 1]}.00")
    own: Text? = if is_removed and not has_changed { none } else { mine }
    expect read_file("trip.json") == (theirs else own)
    expect read_file("trip.json.unsaved") == if is_lost { some(mine) } else { none }
    expect printed_lines(process).map(line => line.ends_with(" trip.json.unsaved"))
      == List.filled(if is_lost { 1 } else { 0 }, true)
  })
}

const spare_names: List<Text> = [
  "trip.json.unsaved",
  "trip.json.unsaved-2",
  "trip.json.unsaved-3",
  "trip.json.unsaved-4",
]

test "whichever names are taken, my trip gets the first free one, and no file is overwritten"
    with scenarios {
  var expected: List<Text?> = List.filled_by(3, _ => each<Text?>(none, "", "notes")) + [none]
  with_trip("trip.json", dinner(), () => {
    for index, held in expected {
      if held is some(text) { write_file(spare_names[index], text) }
    }

    process = open_and_save_40()
    free = expected.find_where(held => held is none) else panic("the last is free")
    expected[free] = read_file("trip.json")
    write_file("trip.json", "shopping list")
    process.type_text("q")
    expect process.wait_for_exit(5s) == 1 and read_file("trip.json") == "shopping list"
    expect spare_names.map(name => read_file(name)) == expected
    expect printed_lines(process).map(line => line.ends_with(spare_names[free])) == [true]
  })
}

test "a signal that comes while I'm quitting waits until my trip is in a file" with scenarios {
  (signal, code) = each((unix.SignalKind.hup, 129), (:int, 130), (:term, 143), (:quit, 131))
  (delay, is_replaced) = (each(5ms, 15ms, 25ms, 35ms), each(false, true))
  with_trip("trip.json", dinner(), () => {
    process = open()
    if is_replaced { write_file("trip.json", "shopping list") }
    scenarios.set_disk_fault(:slow(20ms))
    process.type_text("ll40\rq")
    _ = tasks.sleep(delay)
    process.signal(signal)
    expect process.wait_for_exit(5s) == code
    expect read_file(if is_replaced { "trip.json.unsaved" } else { "trip.json" })
      == dinner().to_json().replace("30.00", "40.00")
  })
}

test "two copies that quit at once each keep their trip, in the file that they name"
    with scenarios {
  with_trip("trip.json", dinner(), () => {
    copies = [(open(), "Tea"), (open(), "Bus")]
    write_file("trip.json", "shopping list")
    for (process, title) in copies { process.type_text("a{title}\r\r3\rq") }
    for (process, title) in copies {
      expect process.wait_for_exit(5s) == 1
      named = spare_names.first_where(name => printed_lines(process)[0].ends_with(name))
      expect titles_in(named else panic("it named no file")) == ["Dinner", title]
    }
  })
}

test "whatever fails at exit, no file is overwritten, and my trip is in a new one or is printed"
    with scenarios {
  with_trip("trip.json", dinner(), () => {
    write_file(spare_names[0], "notes")
    process = open_and_save_40()
    _ = tasks.sleep(1s)
    mine = read_file("trip.json") else panic("it was saved")
    write_file("trip.json", "shopping list")
    var code: Int? = none
    simulate(() => {
      process.type_text("q")
      code = process.wait_for_exit(1m)
    })

    expect read_file("trip.json") == "shopping list" and read_file(spare_names[0]) == "notes"
    rescued = read_file(spare_names[1])
    expect rescued is none or rescued == mine
    if code == 1 {
      output = process.terminal_output().replace("\r\n", "\n")
      expect if output.contains("It's in ") { rescued == mine } else { output.contains(mine) }
    }
  })
}

test "quitting needs no room on the disk if the file still has my trip" with scenarios {
  with_trip("trip.json", dinner(), () => {
    process = open_and_save_40()
    _ = tasks.sleep(1s)
    main_host().edit_disk(disk => disk.free_bytes = 0)
    changes = main_host().edit_disk(disk => disk.changes_tried)
    process.type_text("q")
    expect process.wait_for_exit(5s) == 0
    expect main_host().edit_disk(disk => disk.changes_tried) == changes
  })
}

test "quitting keeps my trip if the file can't be read, and prints it if the disk is full"
    with scenarios {
  is_removed = each(false, true)
  with_trip("trip.json", dinner(), () => {
    process = open_and_save_40()
    _ = tasks.sleep(1s)
    if is_removed {
      remove_file("trip.json")
      main_host().edit_disk(disk => disk.free_bytes = 0)
    } else {
      main_host().edit_disk(disk => disk.denied.push("trip.json"))
    }

    process.type_text("q")
    expect process.wait_for_exit(5s) == 1
    mine = dinner().to_json().replace("30.00", "40.00")
    expect process.terminal_output().replace("\r\n", "\n").contains(mine) == is_removed
    expect read_file("trip.json.unsaved") == if is_removed { none } else { some(mine) }
  })
}

test "a full disk is reported until there's room again" with scenarios {
  with_trip("lisbon.json", lisbon(), () => {
    process = open("lisbon.json")
    main_host().edit_disk(disk => disk.free_bytes = 0)
    press(process, "x", "Not saved")
    expect titles_in("lisbon.json").size == 4

    main_host().edit_disk(disk => disk.free_bytes = 1 << 20)
    expect becomes_true(5s, () => not screen(process).contains("Not saved"))
    expect titles_in("lisbon.json").size == 3
  })
}

test "the warning of a failed save is on every page, however short the screen" with scenarios {
  (rows, keys) = (each(3, 12, 24), each("", "p", "?", "a"))
  with_trip("lisbon.json", lisbon(), () => {
    process = open("lisbon.json")
    main_host().edit_disk(disk => disk.free_bytes = 0)
    process.resize(80, rows)
    process.type_text("x{keys}")
    expect becomes_true(5s, () => screen(process, rows).contains("Not saved"))
  })
}

test "an answer that's half typed survives the warning of a failed save" with scenarios {
  with_trip("lisbon.json", lisbon(), () => {
    process = open("lisbon.json")
    main_host().edit_disk(disk => disk.free_bytes = 0)
    press(process, "xaTa\x1b[D", "Not saved")
    press(process, "e", "New receipt: Tea")
  })
}

test "whatever fails, the file has a whole trip, and a clean exit means that it's the new one"
    with scenarios {
  with_trip("lisbon.json", lisbon(), () => {
    before = titles_in("lisbon.json")
    var has_succeeded = false
    simulate(() => {
      process = start_command("lisbon.json", has_terminal: true)
      process.type_text("x")
      _ = tasks.sleep(1s)
      process.type_text("xq")
      has_succeeded = process.wait_for_exit(1m) == 0
    })

    after = titles_in("lisbon.json")
    expect after == before[2..] or (not has_succeeded and (after == before or after == before[1..]))
  })
}

test "a file that isn't a valid trip is left alone" with scenarios {
  (good, bad) = each(
    ("\{", "shopping list"),
    (`"payer": 4`, `"payer": 6`),
    (`"Fay"`, `"Fay", "Gus"`),
    (`"Fay"`, `"ann"`),
    (`"USD"`, `"EUR"`),
    (`"tip"`, `"tips"`),
    (`"percent": 10.00`, `"percent": 9999999999.99`),
    (`840.00`, `-840.00`),
    (`840.00`, `840.005`),
    (`1.09`, `0`),
    (`"shares": 3`, `"shares": 0`),
  )
  damaged = lisbon().to_json().replace(good, bad)
  scenarios.run(main, autostart: false, files: [("lisbon.json", damaged)], () => {
    result = run_command("lisbon.json")
    expect result.exit_code == 1 and result.stderr.contains("can't read the trip")
    expect read_file("lisbon.json") == damaged
  })
}

test "the program says so if there's no terminal" with scenarios {
  with_trip("lisbon.json", lisbon(), () => {
    result = run_command("lisbon.json")
    expect result.exit_code == 1 and result.stderr.contains("can't use the terminal")
  })
}
