// trip [FILE]
//
// Splits a trip's expenses on a full screen, and saves them in FILE as they change.
import cli
import io
import screen_io { ScreenIo }
import sockets
import tasks
import terminal
import extra/term_ui as ui
import extra/tui { Style }
import ./app { App }
import ./trip_file { TripFile }
import ./view

// Nothing writes a file but the save that first looks for someone else's changes, and the one that
// only makes a new file.
claim never uses files except [files.read, trip_file.TripFile.save, io.save_new]

// Splits a trip's expenses among friends. They're kept in FILE, or else in trip.json.
data Options { file: cli.File? }

Options is cli.Cli { file as "FILE" }

// How long the program has to finish after a signal such as SIGTERM.
const time_to_stop = 5s
const save_delay = 200ms

type State { app: App, file: TripFile, save_error: Text? = none }

fn try_to_save(edit state: State) {
  state.file.save(state.app.trip) catch e { state.save_error = "{e}" }
}

// A save that fails is tried again, and its error is kept until one works.
fn autosave(edit state: State) {
  // No timer runs while the program is suspended, so Ctrl-Z saves first, and is then passed on.
  ui.intercept_keys(event => {
    if event is :key(:char('z'), :ctrl) and not state.file.holds(state.app.trip) {
      try_to_save(edit state)
    }

    false
  })

  if state.file.holds(state.app.trip) {
    state.save_error = none
  } else if ui.every("save", save_delay) {
    try_to_save(edit state)
  }
}

fn show_save_warning(state: State) {
  if state.save_error is some(reason) {
    ui.text("Not saved: {reason}", style: Style { color: :red, bold: true, reverse: true })
  }
}

// Takes over the terminal, runs the view until it ends, and then puts the terminal back.
fn run_on_screen(edit state: State) -> ui.Ending {
  // Without the mouse, the terminal lets people select and copy the repayments.
  options = ui.Options { uses_mouse: false, uses_alt: false }
  (ending, received) = terminal.full_screen(time_to_stop, screen => with ScreenIo = screen.io() {
    ui.run(edit state, options, (edit draft, edit provider) => with ui.View = edit provider {
      autosave(edit draft)

      // The warning goes at the top, since a short screen cuts off what's at the bottom.
      show_save_warning(draft)
      view.show(edit draft.app)
    })
  })

  // If a signal stopped the program, it exits by that signal once main has returned.
  if received is some(signal) { Signals.exit_with_signal(signal) }
  ending
}

// Returns `code`, or 1 if the trip couldn't be saved in its own file.
fn save_at_exit(edit state: State, code: u8) -> u8 {
  // A trip that isn't in its file at exit goes to a new one, and is only left to a print if it
  // can't.
  claim after trip_file.TripFile.make_sure_of failed _ {
    io.save_new returned _ or (io.save_new failed _ and Console.print called)
  }

  state.file.make_sure_of(state.app.trip) catch e {
    trip = state.app.trip.value
    spare = state.file.rescue(trip) catch _ {
      Console.print(trip.to_json())
      return io.report(1, "trip: can't save the trip, so it's printed above: {e}")
    }

    return io.report(1, "trip: can't save the trip: {e}. It's in {spare}")
  }

  code
}

fn main() -> u8 {
  options = cli.read<Options>("trip") catch e { return cli.report(e) }
  path: Path = if options.file is some(named) { named.path() } else { "trip.json" }
  file = TripFile.open(path) catch e { return io.report(1, "trip: can't read the trip: {e}") }

  var state = State { app: App.new(file.saved.value), file }
  code: u8 = match run_on_screen(edit state) {
    :quit => 0
    :interrupted => 130  // as a shell reports Ctrl-C
  } catch e {
    io.report(1, "trip: can't use the terminal: {e}")
  }

  if not state.app.has_changed() { return code }

  // The work is saved however the screen ended, and whatever has become of the file.
  // A signal that comes now, such as a second Ctrl-C, has to wait for that.
  (final_code, received) = sockets.until_signal([:term, :int, :hup, :quit], time_to_stop, () => {
    tasks.uncanceled(forever, () => save_at_exit(edit state, code))
  })

  if received is some(signal) { Signals.exit_with_signal(signal) }
  final_code
}
