// Types into the built program, PROGRAM, on a terminal of its own, and checks what it draws.
import exec
import file_details
import io
import net
import settings
import tasks
import extra/tui

// Plays the program's output on `screen`, which is a terminal emulator, until that shows `text`.
fn wait_for(terminal: net.Conn, edit screen: tui.Pane, text: Str) {
  while not screen.frame(0).text().contains(text) {
    output = tasks.limit_waits(10s, () => terminal.next()) catch _ { none }
    _ = screen.push(output else panic("it didn't show {text}, but {screen.frame(0).text()}"))
  }
}

type Running { child: exec.Child, terminal: net.ConnId, screen: tui.Pane }

fn start(file: Str) -> Running {
  program = settings.program("PROGRAM") else panic("PROGRAM isn't set")
  options = exec.Start {
    input: :terminal,
    output: :terminal,
    error: :terminal,
    rows: 24,
    columns: 80,
    input_permit: exec.any_input(),
  }

  :started(child) =
    exec.start("{program} {exec.any_argument(file)}", options) else panic("it didn't start")
  terminal = Exec.stream(child, :input) else panic("it has no terminal")
  var screen = tui.Pane.new(80, 24, 0)
  wait_for(terminal, edit screen, "Payer")
  Running { child, terminal, screen }
}

fn Running.press(edit self, keys: Str, expected: Str) {
  @terminal.add(keys.bytes)
  wait_for(@terminal, edit @screen, expected)
}

// Returns what it wrote from then on.
fn Running.quit(edit self, expected_code: Int = 0) -> Text {
  @terminal.add("q".bytes)

  // Read to the end, since it can't end while the terminal's buffer is full.
  var output = List<u8>()
  while tasks.limit_waits(10s, () => @terminal.next()) is some(bytes) { output.extend(bytes) }
  :exited(code) = exec.wait_for_end(@child) else panic("it was killed")
  if code != expected_code { panic("it exited with {code}") }
  output.utf8_lossy()
}

// Runs the program on trip.json. Each step has keys to type, and the text that they should bring
// up.
fn play(steps: [(Str, Str)]) {
  var running = start("trip.json")
  for (keys, expected) in steps { running.press(keys, expected) }
  _ = running.quit()
}

// The limits in package.stet, and a terminal that has really gone, only show in the built program.
fn close_terminal_on_unsaved_trip() {
  io.make_folders("trips")
  io.save("trips/huge.json", huge_trip(20_000))
  io.save("trips/huge.json.unsaved", "notes")
  var running = start("trips/huge.json")
  io.save("trips/huge.json", "shopping list")
  running.press("x", "Not saved")

  Net.close(running.terminal)
  if not exec.wait_for_end(running.child) is :killed(1) { panic("it didn't end by SIGHUP") }
  if io.read_text("trips/huge.json") != "shopping list"
      or io.read_text("trips/huge.json.unsaved") != "notes" {
    panic("it overwrote a file")
  }

  var reopened = start("trips/huge.json.unsaved-2")
  reopened.press("", "4,999 receipts")
  _ = reopened.quit()
}

fn rescue_past_folder_and_link() {
  other = `{"home":"EUR","friends":["Zed"],"receipts":[]}`
  io.save("lisbon.json", `{"home":"USD","friends":["Ann","Ben"],"receipts":[]}`)
  io.make_folders("lisbon.json.unsaved")
  file_details.make_symlink("nowhere", "lisbon.json.unsaved-2")
  var running = start("lisbon.json")
  running.press("aTaxi\r\r20\r", "1 receipt, 20.00 USD")

  // The lock waits for a save that's under way.
  io.update("lisbon.json", _ => copy other.bytes)
  output = running.quit(expected_code: 1)

  // `exec.any_argument` puts ./ before the file's name.
  if not output.contains("It's in ./lisbon.json.unsaved-3\r\n") { panic("it wrote {output}") }
  if io.read_text("lisbon.json") != other
      or not io.list_names("lisbon.json.unsaved").is_empty()
      or file_details.link_target("lisbon.json.unsaved-2") != "nowhere".bytes
      or io.exists("nowhere") {
    panic("it changed what was there")
  }

  var reopened = start("lisbon.json.unsaved-3")
  reopened.press("", "1 receipt, 20.00 USD")
  _ = reopened.quit()
}

// Sixteen friends, which is the slowest number to settle, and 5,000 receipts for the largest
// amount. The payments are for that amount too.
fn huge_trip(payment_count: Size) -> Text {
  payment = `{"from":1,"to":2,"amount":9999999999.99,"currency":"USD","rate":1}`
  friends = List.filled_by(16, person => "\"P{person}\"").join(",")
  cells = List.filled(16, `{"shares":999}`).join(",")
  receipt = `{"title":"Yacht","payer":0,"amount":9999999999.99,"currency":"USD","rate":1,"cells":[`
    + cells
    + "]}"
  `{"home":"USD","friends":[`
    + friends
    + `],"receipts":[`
    + List.filled(5000, receipt).join(",")
    + `],"payments":[`
    + List.filled(payment_count, payment).join(",")
    + "]}"
}

fn main() {
  // This is the example in README.md. The second run finds what the first one saved.
  play([
    ("usd\rAnn\rBen\rCat\r\r", "Press a"),
    ("aDinner\rAnn\r90\r", "Row 1: 90.00 USD"),
    ("10%\r\reur\r1.1\r", "108.90 USD"),
    ("2\r=30\r", "+60.50"),
    ("p", "Ben  pays  Ann  36.30 USD"),
  ])
  play([("p", "Cat  pays  Ann  24.20 USD"), ("\r20\r", "Ben  pays  Ann  16.30 USD")])
  play([("p", "Ben  paid  Ann  20.00 USD"), ("jjx", "Ben  pays  Ann  36.30 USD")])

  // A paste and an arrow correct the amount, and the tip that was saved follows it.
  play([("ll\x1b[200~900\n\x1b[201~", "Amount in EUR: 900"), ("\x1b[B", "1,089.00 USD")])

  // A new name takes its place in the list, and Enter pays the line that's now first.
  play([("\x1b[FnÅke\rp", "Åke  pays  Ann  350.90 USD"), ("\r\r", "Åke  paid  Ann  350.90 USD")])

  io.save("trip.json", huge_trip(0))
  play([("x", "4,999 receipts, 49,989,999,999,950.01 USD"), ("p", "15 payments square everyone")])
  play([
    ("ll50\x1b[B60\x1b[Al10%\r", "Row 1: 50.00 + 5.00 tip = 55.00 USD"),
    ("ceur\ryes\r", "4999 not counted"),
    ("u", "4,999 receipts, 49,970,000,000,065.03 USD"),
  ])

  io.save("trip.json", huge_trip(20_000))
  play([
    ("p\x1b[F", "20,000 payments made"),
    ("\x1b[H\r5\r\x1b[F", "20,001 payments made"),
    ("ap3\rp4\r10\reur\r1.5\r", "10.00 EUR  × 1.5 = 15.00 USD"),
    ("kkx", "Removed: P1 paid P2 9,999,999,999.99 USD."),
    ("p\x1b[FnAbe\rp\x1b[H", "Abe  pays"),
    ("pceur\ryes\r", "5,000 receipts and 20,000 payments not counted"),
  ])

  close_terminal_on_unsaved_trip()
  rescue_past_folder_and_link()
}
