// These tests run the real main on a fake terminal. Time is simulated, so waiting takes no time.
import sockets { FakeSignals }
import system { FakeEnv, FakeLog, FakeStdin, FakeStdout }
import unix { FakeTerminal }

with Env = FakeEnv.new(),
  Log = FakeLog.new(),
  Signals = FakeSignals.new(),
  Stdin = FakeStdin { input: [], stays_open: true },
  Stdout, Console = FakeStdout.new(),
  Terminal = FakeTerminal.new()

test "q quits, and the terminal is put back" {
  // If the q were lost, the program would rightly keep running.
  run_as_written()
  Stdin.after(1s, " ")
  Stdin.after(2s, "qq")
  expect main() == 0 and Terminal.mode is :normal
  expect Stdout.out.contains("@")
}

test "Ctrl-C isn't a success" {
  run_as_written()
  Stdin.after(1s, "\x03")
  expect main() == 130
}

test "the terminal is put back after SIGTERM" {
  run_as_written()  // If the signal were lost, the program would rightly keep running.
  Signals.after(1s, :term)
  _ = main()
  expect Terminal.mode is :normal and Signals.exit_signal == :term
}

test "it says so if there's no terminal" {
  Terminal.attached = false
  expect main() == 1 and Log.lines.any(line => line.contains("can't use the terminal"))
}

test "a forest's number is checked" {
  Env.arguments = ["--forest", each("-1", "4294967296", "oak")]
  expect main() == 2
}

test "a whole round is played out on the clock" {
  run_as_written()
  set_time_limit(120s)
  Env.arguments = ["--forest", "7"]
  Stdin.after(1s, " ")
  Stdin.after(93s, "q")
  expect main() == 0 and Stdout.out.contains("Forest 7:") and Stdout.out.contains("of the sun")
}

test "Alt and N doesn't throw a race away" {
  run_as_written()
  Stdin.after(1s, " ")
  Stdin.after(2s, "\x1bn")  // A terminal sends Alt as an Esc before the key.
  Stdin.after(3s, "\x03")
  expect main() == 130 and Stdout.out.utf8_lossy().count("Space starts forest") == 1
}

test "no one key ends a race or starts another, with Alt or without" {
  run_as_written()
  set_time_limit(120s)
  Stdin.after(100ms, " ")
  Stdin.after(200ms, "{each("", "\x1b")}{Char(u8(each(32..127)))}")
  Stdin.after(400ms, "\x03")
  expect main() == 130 and Stdout.out.utf8_lossy().count("Space starts forest") == 1
}
