// These tests run the real main on a fake terminal. Time is simulated, and starts on March 1, 2027.
import sockets { FakeSignals }
import system { FakeDisk, FakeEnv, FakeLog, FakeStdin, FakeStdout }
import unix { FakeTerminal, Stderr }
import ./keys { choose_first, ctrl_c, first_garden }
import ./samples { sample }

const choose_arugula = choose_first
const garden = first_garden("May 10", "Oct 5", "200")

fn disk_with_catalog() -> FakeDisk {
  var disk = FakeDisk.new()
  disk.files["catalog.csv"] = copy sample
  disk
}

with Env = FakeEnv { vars: Map(), arguments: ["catalog.csv"] },
  Fs, Disk = disk_with_catalog(),
  Log = FakeLog.new(),
  Signals = FakeSignals.new(),
  Stdin = FakeStdin { input: [], stays_open: true },
  Stdout, Console = FakeStdout.new(),
  Terminal = FakeTerminal.new()

test "q quits, and the terminal is put back" {
  // If the q were lost, the program would rightly keep running.
  run_as_written()
  Stdin.after(1s, garden)
  Stdin.after(2s, "q")
  expect main() == 0 and Terminal.mode is :normal
  expect Stdout.out.contains("200 sq ft left") and not Stdout.out.contains("sowing plan")
}

test "q prints the basket, with sowing days that haven't passed" {
  run_as_written()
  Terminal.has_piped_output = each(false, true)
  Stdin.after(1s, first_garden("Mar 15", "Oct 5", "200") + choose_arugula)
  Stdin.after(2s, "q")
  expect main() == 0

  // It could have gone in on February 15.
  expect Stdout.out.contains("Astro (Arugula), Eruca sativa\n  Sow      Mar 1-14, 2027\n")
}

test "q prints a growing plant, even if nothing is chosen" {
  run_as_written()
  Stdin.after(1s, garden + "amMay 1\r")
  Stdin.after(2s, "q")
  expect main() == 0 and Stdout.out.contains("Already growing\n\nAstro (Arugula), Eruca sativa\n")
}

test "a plant that was removed is printed only after u" {
  run_as_written()
  undo = each("", "u")
  Stdin.after(1s, garden + "an\r\tx" + undo)
  Stdin.after(2s, "q")
  expect main() == 0 and Stdout.out.contains("sowing plan") == (undo == "u")
}

test "a form that's left open overnight doesn't tell her to sow yesterday" {
  run_as_written()
  Stdin.after(24h, first_garden("Mar 15", "Oct 5", "200") + choose_arugula + "q")
  expect main() == 0 and Stdout.out.contains("  Sow      Mar 2-15, 2027\n")
}

// She describes a garden, chooses arugula, and changes the garden. The arugula could have gone in
// on February 15, so only her start holds it back.
test "wherever she pauses, sowing starts from the day that she last gave her garden" {
  run_as_written()
  start = each("", "Mar 3")
  steps = ["Mar 15\rOct 5\r", "200\r{start}", "\r", choose_arugula, "g", "\r\r\r", "\r", "q"]
  pause_before = each(0..7)
  days = each(1, 2, 3)
  for at, keys in steps {
    Stdin.after(1s * (at + 1) + if at < pause_before { 0s } else { 24h * days }, keys)
  }

  sown = if start.is_empty() {
    "Mar {1 + days}-{14 + days}, 2027"
  } else if days <= 2 {
    "Mar 3-16, 2027"
  } else {
    "Mar 3-16, 2028"  // A start that has passed is next year's.
  }

  expect main() == 0 and Stdout.out.contains("  Sow      {sown}\n")
}

test "Ctrl-C isn't a success, and prints no plan" {
  run_as_written()
  Stdin.after(1s, garden + choose_arugula)
  Stdin.after(2s, ctrl_c)
  expect main() == 130 and not Stdout.out.contains("sowing plan")
}

test "the terminal is put back after SIGTERM" {
  run_as_written()  // If the signal were lost, the program would rightly keep running.
  Signals.after(1s, :term)
  _ = main()
  expect Terminal.mode is :normal and Signals.exit_signal == :term
}

test "it says so if the terminal can't be used" {
  Terminal.set_input_mode.answer_next(:failed(:other))
  expect main() == 1 and Log.lines.any(line => line.contains("can't use the terminal"))
}

test "whenever standard input isn't a terminal, it says what to do, whatever the catalog holds" {
  run_as_written()
  (is_attached, is_piped) = each((true, true), (false, true), (false, false))
  Terminal.attached = is_attached
  Terminal.has_piped_input = is_piped
  Terminal.has_piped_output = each(false, true)
  Fs.files.clear()
  if each(some(sample), some(sample[..200]), some(sample[..0]), none) is some(contents) {
    Fs.files["catalog.csv"] = copy contents
  }

  Stdin.after(1s, ctrl_c)
  expect main() == 1 and Stdout.out.is_empty()
  for advice in ["keys are read from", "standard input has to be a terminal", "an ordinary file"] {
    expect Log.lines.any(line => line.contains(advice))
  }
}

test "it says which line of the catalog is wrong" {
  run_as_written()  // If the mistake were mended, the program would rightly keep running.
  Fs.files["catalog.csv"] = sample.replace("Eruca", "E.")
  expect main() == 1 and Log.lines.any(line => line.contains("line 2: the species needs its genus"))
}

test "a catalog that isn't UTF-8 is refused for that, and not for an earlier row" {
  run_as_written()  // If the mistake were mended, the program would rightly keep running.
  var damaged = sample.replace("Eruca", "E.")
  damaged.insert(damaged.size - 1, 0xff)
  Fs.files["catalog.csv"] = damaged
  expect main() == 1 and Log.lines.any(line => line.contains("UTF-8 text"))
  expect not Log.lines.any(line => line.contains("line"))
}

test "a misspelled species stops the program before it shows anything" {
  run_as_written()  // If the mistake were mended, the program would rightly keep running.
  Fs.files["catalog.csv"] = sample.replace("annuum,Jimmy", "annum,Jimmy")
  Stdin.after(1s, ctrl_c)
  expect main() == 1 and Stdout.out.is_empty()
  expect Log.lines.any(line => line.contains(`"Capsicum annum" on line 39`))
}

test "a group in place of an epithet stops the program before it shows anything" {
  run_as_written()  // If the mistake were mended, the program would rightly keep running.
  Fs.files["catalog.csv"] = sample.replace("vulgaris subsp. cicla,Ford", "Leaf Beet Group,Ford")
  Stdin.after(1s, ctrl_c)
  expect main() == 1 and Stdout.out.is_empty() and Log.lines.any(line => line.contains("line 16: "))
}

test "it says so if the catalog is missing" {
  Fs.files.clear()
  expect main() == 1 and Log.lines.any(line => line.contains("no such file"))
}

shared type FakeStderr { out: List<u8> = [] }

FakeStderr is Stderr {
  fn write(edit self, bytes: [u8]) -> Stderr.write {
    @out.extend(bytes)
    :done
  }
}

// The screen is drawn through Stdout too, so only the plan is refused.
type FullDisk {}

FullDisk is Stdout {
  forward write, flush

  fn write_unbuffered(self, data: [u8], more_ms: Int) -> Stdout.write_unbuffered {
    if data.contains("sowing plan") {
      :failed(:full)
    } else {
      Stdout.write_unbuffered(data, more_ms)
    }
  }
}

test "a plan that can't be written goes to standard error" with Stderr = FakeStderr {} {
  run_as_written()
  Stdin.after(1s, garden + choose_arugula)
  Stdin.after(2s, "q")
  exit_code = with Stdout = FullDisk {} { main() }
  expect exit_code == 1 and Stderr.out.contains("Astro (Arugula), Eruca sativa\n  Sow ")
}
