// These tests run the real main on a fake terminal. Time is simulated, and starts on March 1, 2027.
import sockets { FakeSignals }
import system { FakeDisk, FakeEnv, FakeLog, FakeStdin, FakeStdout }
import unix { FakeTerminal }

const sample: [u8] = embed "../catalog.csv"
const garden = "May 10\rOct 5\r200\r\r"

fn disk_with_catalog() -> FakeDisk {
  var disk = FakeDisk.new()
  disk.files["catalog.csv"] = copy sample
  disk
}

with Env = FakeEnv { vars: Map(), arguments: ["catalog.csv"] },
  Fs, Disk = disk_with_catalog(),
  Log = FakeLog.new(),
  Signals = FakeSignals.new(),
  Stdin = FakeStdin { input: [], stays_open: true },
  Stdout, Console = FakeStdout.new(),
  Terminal = FakeTerminal.new()

test "q quits, and the terminal is put back" {
  // If the q were lost, the program would rightly keep running.
  run_as_written()
  Stdin.after(1s, garden)
  Stdin.after(2s, "q")
  expect main() == 0 and Terminal.mode is :normal
  expect Stdout.out.contains("200 sq ft left")
}

test "Ctrl-C isn't a success" {
  run_as_written()
  Stdin.after(1s, "\x03")
  expect main() == 130
}

test "the terminal is put back after SIGTERM" {
  run_as_written()  // If the signal were lost, the program would rightly keep running.
  Signals.after(1s, :term)
  _ = main()
  expect Terminal.mode is :normal and Signals.exit_signal == :term
}

test "it says so if there's no terminal" {
  Terminal.attached = false
  expect main() == 1 and Log.lines.any(line => line.contains("can't use the terminal"))
}

test "it says which line of the catalog is wrong" {
  run_as_written()  // If the mistake were mended, the program would rightly keep running.
  Fs.files["catalog.csv"] = sample.replace("Eruca", "E.")
  expect main() == 1 and Log.lines.any(line => line.contains("line 2: the species needs its genus"))
}

test "it says so if the catalog is missing" {
  Fs.files.clear()
  expect main() == 1 and Log.lines.any(line => line.contains("no such file"))
}
