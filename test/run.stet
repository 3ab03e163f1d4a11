// Types into the built program, PROGRAM, on a terminal of its own, and checks what it draws.
// The fleet has over 100,000 units, which is far more than a utility's, and a ragged row.
import exec
import io
import net
import settings
import tasks
import extra/tui

// Plays the program's output on `screen`, which is a terminal emulator, until that shows `text`.
fn wait_for(terminal: net.Conn, edit screen: tui.Pane, text: Str) {
  while not screen.frame(0).text().contains(text) {
    output = tasks.limit_waits(10s, () => terminal.next()) catch _ { none }
    _ = screen.push(output else panic("it didn't show {text}, but {screen.frame(0).text()}"))
  }
}

fn save_fleet() {
  var text = "station,serial,rating_mva,top_oil_rise,hot_spot_rise,loss_ratio,winding_exponent,"
    + "winding_minutes,hot_spot_limit,oil_exponent,oil_minutes,stages\n"
  for index in 0..100_000 {
    text.add("Station {index / 4},WE-{index.zero_pad(6)},40,50,25,4.5,0.8,6,140,0.8,180,")
    text.add("fan 80 0.85 150; fan 100 0.9 120; pump 120 1.0 90\n")
  }

  text.add("Maple Flats,MF-1,40,80,25,4.5,0.8,6,140,0.8,180,")
  text.add("fan 80 0.85 150 68; fan 100 0.9 120 58; pump 120 1.0 90 50\n")
  text.add("Pine Gap,PG-1,40,65,15,4.5,0.8,6,140,0.8,180\n")  // It's a cell short.
  io.save("fleet.csv", text)
}

// Leaves the pump out, and the search empty.
fn take_pump_out(terminal: net.Conn, edit screen: tui.Pane) {
  terminal.add("mf-1\r".bytes)
  wait_for(terminal, edit screen, "allowed 0:49:57")
  terminal.add(("\x1b[B".repeat(8) + "o").bytes)
  wait_for(terminal, edit screen, "120 %  out of service")
  wait_for(terminal, edit screen, "allowed 0:50:35")
  wait_for(terminal, edit screen, "only 0:49:57")
  terminal.add("/\t".bytes)
  wait_for(terminal, edit screen, "stage 3 out of service")
  wait_for(terminal, edit screen, "119 %")
  terminal.add("s".bytes)
  wait_for(terminal, edit screen, "Saved as ratings.csv")
  saved = io.read_text("ratings.csv")
  if not saved.contains(",119,47.6,hot spot,stage 3 out of service,") { panic("it saved {saved}") }
  io.remove("ratings.csv")
  terminal.add("\x1b".bytes)
  wait_for(terminal, edit screen, " 1 of 100,002 match")
  terminal.add("\x1b".bytes)
  wait_for(terminal, edit screen, "100,002 of 100,002 match")
}

// The whole fleet would take over a minute, so Esc has to cut that short. The proposal is at 50 °C.
fn rate_fleet(terminal: net.Conn, edit screen: tui.Pane) {
  terminal.add("\t".bytes)
  wait_for(terminal, edit screen, " of 100,002 done")
  terminal.add("\x1b".bytes)
  wait_for(terminal, edit screen, "100,002 of 100,002 match, 1 refused")

  terminal.add("we-0427".bytes)
  wait_for(terminal, edit screen, "856 of 100,002 match")
  terminal.add("\t".bytes)
  wait_for(terminal, edit screen, "856 units")
  for name in ["ratings.csv", "ratings-2.csv"] {
    terminal.add("s".bytes)
    wait_for(terminal, edit screen, "Saved as {name}")
    rows = io.read_text("./{name}")
      .lines()
      .count(line => line.ends_with(",116,46.4,hot spot,a stage stays off,50,70,30,240,"))
    if rows != 856 { panic("{name} has {rows} of the rows") }
  }

  terminal.add("\x1b".bytes)
  wait_for(terminal, edit screen, "856 of 100,002 match")
  terminal.add("\x1b".bytes)
  wait_for(terminal, edit screen, "100,002 of 100,002 match, 1 refused")
}

fn main() {
  save_fleet()
  program = settings.program("PROGRAM") else panic("PROGRAM isn't set")
  options = exec.Start {
    input: :terminal,
    output: :terminal,
    rows: 24,
    columns: 80,
    input_permit: exec.any_input(),
  }

  :started(child) = exec.start("{program} fleet.csv", options) else panic("it didn't start")
  terminal = Exec.stream(child, :input) else panic("it has no terminal")
  var screen = tui.Pane.new(80, 24, 0)
  wait_for(terminal, edit screen, "100,002 of 100,002 match, 1 refused")
  take_pump_out(terminal, edit screen)
  terminal.add("we-098765".bytes)
  wait_for(terminal, edit screen, "Station 24691  WE-098765")
  wait_for(terminal, edit screen, " 1 of 100,002 match")
  terminal.add("\r".bytes)
  wait_for(terminal, edit screen, "allowed 1:25:57")
  terminal.add("\x1b[B".repeat(8).bytes)     // Down, to the pump
  terminal.add("\x1b[1;2C".repeat(3).bytes)  // Shift-Right, from 120 % to 150 %
  wait_for(terminal, edit screen, "allowed 1:59:45")
  wait_for(terminal, edit screen, "only 1:25:57")
  wait_for(terminal, edit screen, "may run hotter.")
  wait_for(terminal, edit screen, "Most load: 129 %*, 51.6 MVA (file's 124 %)")
  terminal.add(("\x1b[1;2D".repeat(3) + "\x1b[A".repeat(8)).bytes)  // and back
  terminal.add("\x1b[C".repeat(15).bytes)                           // Right, from 35 °C to 50 °C
  wait_for(terminal, edit screen, "allowed 0:47:05")
  terminal.add("\x1b".bytes)
  wait_for(terminal, edit screen, " 1 of 100,002 match")
  terminal.add("\x1b".bytes)
  wait_for(terminal, edit screen, "100,002 of 100,002 match, 1 refused")
  rate_fleet(terminal, edit screen)
  terminal.add("\x1b".bytes)

  // Read to the end, since it can't end while the terminal's buffer is full.
  while tasks.limit_waits(10s, () => terminal.next()) is not none {}
  if not exec.wait_for_end(child) is :exited(0) { panic("it didn't end cleanly") }
}
