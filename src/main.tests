// These tests run the real main on a fake terminal. Time is simulated, so waiting takes no time.
import sockets { FakeSignals }
import system { FakeDisk, FakeEnv, FakeLog, FakeStdin, FakeStdout }
import unix { FakeTerminal }
import ./samples { demo, dry_fork, extended, header, mf_1, row, three_stages }

fn disk_with_fleet() -> FakeDisk {
  var disk = FakeDisk.new()
  disk.files["fleet.csv"] = concat([header, row("Alder Creek", "WE-20417", three_stages)])
  disk
}

with Env = FakeEnv { vars: Map(), arguments: ["fleet.csv"] },
  Fs, Disk = disk_with_fleet(),
  Log = FakeLog.new(),
  Signals = FakeSignals.new(),
  Stdin = FakeStdin { input: [], stays_open: true },
  Stdout, Console = FakeStdout.new(),
  Terminal = FakeTerminal.new()

test "Esc quits, and the terminal is put back" {
  // If the key were lost, the program would rightly keep running.
  run_as_written()
  Stdin.after(1s, "\x1b")
  expect main() == 0 and Terminal.mode is :normal
  expect Stdout.out.contains("WE-20417")
}

test "q quits from the table" {
  run_as_written()
  io.save("fleet.csv", demo)
  Stdin.after(1s, "\t")
  Stdin.after(2s, "q")
  expect main() == 0 and Stdout.out.contains("345.0")
}

test "Ctrl-C isn't a success" {
  run_as_written()
  Stdin.after(1s, "\x03")
  expect main() == 130
}

test "the terminal is put back after SIGTERM" {
  run_as_written()  // If the signal were lost, the program would rightly keep running.
  Signals.after(1s, :term)
  _ = main()
  expect Terminal.mode is :normal and Signals.exit_signal == :term
}

test "the program says so if there's no terminal" {
  Terminal.attached = false
  expect main() == 1 and Log.lines.any(line => line.contains("can't use the terminal"))
}

test "a refused row is reported, and the viewer still opens" {
  run_as_written()
  io.save("fleet.csv", header + row("Elm", "1", "") + row("Ash", "2", "fan 80 1.2 90"))
  Stdin.after(1s, "\x1b")
  expect main() == 0
  expect Log.lines == ["allowance: line 3 is refused: stage 1: its exponent must be from 0.6 to 1"]
}

test "every refused row is reported, wherever it is in the file" {
  run_as_written()
  io.save(
    "fleet.csv",
    header + row("", "1", "") + row("Elm", "2", "").repeat(500) + row("Ash", "", ""),
  )
  Stdin.after(1s, "\x1b")
  expect main() == 0 and Stdout.out.contains("Refused: station: can't be blank")
  expect Log.lines == [
    "allowance: line 2 is refused: station: can't be blank",
    "allowance: line 503 is refused: serial: can't be blank",
  ]
}

test "ragged rows are reported, and the viewer still opens" {
  run_as_written()
  io.save(
    "fleet.csv",
    header
      + row("Alder Creek", "WE-20417", three_stages)
      + "Pine Gap,PG-1,40,65,15,4.5,0.8,6,140,0.8,180\n"
      + "Maple Flats,MF-1,40,80,25,4.5,0.8,6,140,0.8,180,"
      + "fan 80 0.85 150 68; fan 100 0.9 120 58; pump 120 1.0 90 50,\n",
  )
  Stdin.after(1s, "\r")
  Stdin.after(2s, "q")
  expect main() == 0
  expect ["WE-20417", "PG-1", "MF-1", "1:25:57"].all(text => Stdout.out.contains(text))
  expect Log.lines == [
    "allowance: line 3 is refused: it has 11 cells where the header has 12",
    "allowance: line 4 is refused: it has 13 cells where the header has 12",
  ]
}

test "a line of spaces is reported as a row of one cell, and the rows around it are rated" {
  run_as_written()
  io.save("fleet.csv", header + dry_fork + "   \n" + mf_1)
  Stdin.after(1s, "\t")
  Stdin.after(2s, "q")
  expect main() == 0 and Stdout.out.contains("129 %") and Stdout.out.contains("123 %")
  expect Log.lines == ["allowance: line 3 is refused: it has 1 cell where the header has 12"]
}

fn complaint_about(contents: [u8]) -> Text {
  io.save("fleet.csv", contents)
  Stdin.after(1s, "\x1b")  // This closes the viewer, if it wrongly opens.
  expect main() == 1 and Stdout.out.is_empty()
  Log.lines.last() else panic("nothing was reported")
}

test "the fleet file has to be named" {
  Env.arguments = []
  expect main() == 2 and Stdout.out.is_empty()
}

test "a file that can't be used ends the program before the screen opens" {
  run_as_written()
  expect complaint_about("name\nElm\n") == "allowance: there's no column station"
  expect complaint_about(header) == "allowance: the file has no units"
  expect complaint_about(header + "Elm,\"1\n").starts_with("allowance: line 2")
  io.remove("fleet.csv")
  expect main() == 1 and Log.lines.any(line => line.contains("no such file"))
}

test "a file in Latin-1 ends the program before the screen opens" {
  run_as_written()
  latin_1 = demo.char_list().map(letter => u8(Int(letter)))
  expect complaint_about(latin_1).contains("isn't UTF-8 text")
}

test "a heading with a line break and a comma stops the file, and says what to remove" {
  run_as_written()
  expect complaint_about(extended(header, "\"Peak load,\nMW\"") + row("Elm", "1", ","))
    == "allowance: line 1: a quote isn't closed, or a heading has both a line break and a comma: "
      + "remove the quote or comma"
}

test "a misnamed column for the oil's limit stops the file, and both headings are given" {
  run_as_written()
  heading = each("Top Oil Limit", "top-oil-limit", "Oil temp limit (C)", "OilLimit", "Oil limit °C")
  expect complaint_about(extended(header, heading) + extended(mf_1, "95"))
    == "allowance: line 1: if the column \"{heading}\" is the top oil's limit, head it "
      + "top_oil_limit, and otherwise rename it"
}

test "a second header with other columns stops the file, and its line is given" {
  run_as_written()
  alder = row("Alder Creek", "WE-20417", three_stages)
  swapped = "station,serial,rating_mva,top_oil_rise,hot_spot_rise,loss_ratio,"
    + "winding_exponent,oil_minutes,hot_spot_limit,oil_exponent,winding_minutes,stages\n"
    + alder.replace(",6,140,0.8,180,", ",180,140,0.8,6,")
  second = each(
    swapped,
    extended(header, "top_oil_limit") + extended(alder, "95"),
    header.replace(",stages", ",notes") + alder,
  )
  expect complaint_about(header + dry_fork + second)
    == "allowance: line 3: a second header must have the same columns as the first, in the same places"
}
