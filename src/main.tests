// These tests run the real main on a fake terminal. Time is simulated, so waiting takes no time.
import sockets { FakeSignals }
import system { FakeEnv, FakeLog, FakeStdin, FakeStdout }
import tasks
import unix { FakeTerminal }
import extra/tui

with Env = FakeEnv.new(),
  Log = FakeLog.new(),
  Signals = FakeSignals.new(),
  Stdin = FakeStdin { input: [], stays_open: true },
  Stdout, Console = FakeStdout.new(),
  Terminal = FakeTerminal.new()

test "q quits, and the terminal is put back" {
  // If the q were lost, the program would rightly keep running.
  run_as_written()
  Stdin.after(1s, " ")
  Stdin.after(2s, "qq")
  expect main() == 0 and Terminal.mode is :normal
  expect Stdout.out.contains("@")
}

test "Ctrl-C isn't a success" {
  run_as_written()
  Stdin.after(1s, "\x03")
  expect main() == 130
}

test "the terminal is put back after SIGTERM" {
  run_as_written()  // If the signal were lost, the program would rightly keep running.
  Signals.after(1s, :term)
  _ = main()
  expect Terminal.mode is :normal and Signals.exit_signal == :term
}

test "it says so if there's no terminal" {
  Terminal.attached = false
  expect main() == 1 and Log.lines.any(line => line.contains("can't use the terminal"))
}

test "a forest's number is checked" {
  Env.arguments = ["--forest", each("-1", "4294967296", "oak")]
  expect main() == 2
}

test "a whole round is played out on the clock" {
  run_as_written()
  set_time_limit(120s)
  Env.arguments = ["--forest", "7"]
  Stdin.after(1s, " ")
  Stdin.after(93s, "q")
  expect main() == 0 and Stdout.out.contains("Forest 7:") and Stdout.out.contains("of the sun")
}

test "Alt and N doesn't throw a race away" {
  run_as_written()
  Stdin.after(1s, " ")
  Stdin.after(2s, "\x1bn")  // A terminal sends Alt as an Esc before the key.
  Stdin.after(3s, "\x03")
  expect main() == 130 and Stdout.out.utf8_lossy().count("Space starts forest") == 1
}

test "no one key ends a race or starts another, with Alt or without" {
  run_as_written()
  set_time_limit(120s)
  Stdin.after(100ms, " ")
  Stdin.after(200ms, "{each("", "\x1b")}{Char(u8(each(32..127)))}")
  Stdin.after(400ms, "\x03")
  expect main() == 130 and Stdout.out.utf8_lossy().count("Space starts forest") == 1
}

// What the terminal showed, from this long after the program started.
data Sight { at: Duration, screen: Text }

fn Sight.clock(self) -> Int {
  after = @screen.cut_text("shuts in ").1 else panic("no clock in {@screen}")
  after.cut('s').0.to_int() else panic("no seconds in {after}")
}

fn Sight.is_paused(self) -> Bool { @screen.contains("Paused") }

type Watcher { pane: tui.Pane, sights: List<Sight> = [] }

shared port Watching = Watcher { see, seen }

fn Watcher.see(edit self, at: Duration, output: [u8]) {
  _ = @pane.push(output)
  screen = @pane.frame(0).text()
  if screen.contains("shuts in") { @sights.push(Sight { at, screen }) }
}

fn Watcher.seen(self) -> List<Sight> { @sights }

data Stall { from: Duration, until: Duration }

// A terminal's end of the line. It has no buffer, so output is on the screen once it's taken.
type SlowOutput { start: MonotonicTime, bytes_per_second: Int, stalls: List<Stall> }

SlowOutput is Stdout {
  forward write, flush

  fn write_unbuffered(self, output: [u8], more_ms: Int) -> Stdout.write_unbuffered {
    var done = Clock.monotonic() - @start + 1s * output.size / @bytes_per_second
    for stall in @stalls {
      if stall.from <= done < stall.until { done = stall.until }
    }

    if tasks.sleep(@start + done - Clock.monotonic()) is not :woke { return :canceled }
    Watching.see(done, output)
    Stdout.write_unbuffered(output, more_ms)
  }
}

const fast = 100_000_000

// Plays forest 1 in true color, from Space at one second to Ctrl-C at `end`. Stalls are in order.
fn watch(end: Duration, bytes_per_second: Int = fast, stalls: [Stall] = []) -> List<Sight> {
  Env.arguments = ["--forest", "1"]
  Env.vars["TERM"] = "xterm-256color"
  Env.vars["COLORTERM"] = "truecolor"
  Stdin.after(1s, " ")
  Stdin.after(end, "\x03")
  with Watching = Watcher { pane: tui.Pane.new(Terminal.columns, Terminal.rows, 0) },
      Stdout = SlowOutput { start: Clock.monotonic(), bytes_per_second, stalls } {
    expect main() == 130
    Watching.seen()
  }
}

// The first sight of each number on the clock.
fn countdown(sights: [Sight]) -> List<Sight> {
  var firsts = copy sights
  firsts.dedup_by(sight => sight.clock())
  firsts
}

test "the race waits for a terminal that has stalled, and goes on at its usual speed" {
  run_as_written()
  stall = Stall { from: 2s, until: 2s + each(5s, 20s, 100s) }
  sights = watch(stall.until + 3.5s, stalls: [stall])
  seconds = countdown(sights.filter(sight => sight.at >= stall.until))
  expect seconds.map(sight => sight.clock()) == [89, 88, 87, 86]
  for i in 1..seconds.size { expect 950ms <= seconds[i].at - seconds[i - 1].at <= 1050ms }
}

test "P during a stall pauses the race where it was last seen" {
  run_as_written()
  stall = Stall { from: 2s, until: 2s + each(5s, 20s, 100s) }
  Stdin.after(5s, "p")
  last = watch(stall.until + 2s, stalls: [stall]).last() else panic("nothing was shown")
  expect last.is_paused() and last.clock() == 89
}

test "on a slow terminal the clock skips no second, and P stops it" {
  run_as_written()
  (bytes_per_second, pause) = each((5_000, 120s), (20_000, 30s))
  Stdin.after(pause, "p")
  sights = watch(pause + 30s, bytes_per_second)
  clocks = countdown(sights).map(sight => sight.clock())
  expect clocks.size >= 4 and clocks == List.filled_by(clocks.size, i => 90 - i)

  at_press = sights.last_where(sight => sight.at <= pause) else panic("nothing was shown")
  last = sights.last() else panic("nothing was shown")
  expect last.is_paused() and last.clock() >= at_press.clock() - 1
}

type Hundredths = Int where 0 <= it <= 300
type KilobytesPerSecond = Int where 1 <= it <= 100

// Each stall is how long the terminal works, and then how long it doesn't.
test "however a terminal lags, it shows every frame that a fast one does, and never hurries" (
  rate: KilobytesPerSecond,
  spells: [(Hundredths, Hundredths); 3],
) {
  run_as_written()
  (Terminal.columns, Terminal.rows) = (50, 6)  // A small screen is quicker to test.
  var stalls = List<Stall>(), now = 1s
  for (working, stalled) in spells {
    from = now + 2ms * working
    now = from + 10ms * stalled
    stalls.push(Stall { from, until: now })
  }

  lagging = watch(now + 1s, 1000 * rate, stalls)
  prompt = watch(now + 1s)
  for i, sight in lagging { expect sight.screen == prompt[i].screen }

  // A tick that was kept waiting comes at once, and the next may be due just after it.
  for j in 1..lagging.size {
    for i in 1..j {
      expect lagging[j].at - lagging[i].at >= prompt[j].at - prompt[i].at - 100ms
    }
  }
}

test "on a terminal that keeps up, a round takes 90 seconds even with a key held down" {
  run_as_written()
  set_time_limit(120s)
  (Terminal.columns, Terminal.rows) = (50, 6)
  for press in 1..=90 * 30 { Stdin.after(1s + 1s * press / 30, "d") }
  seconds = countdown(watch(92s))
  expect seconds.size == 90
  for i in 1..90 { expect 1s + 1s * i <= seconds[i].at <= 1.05s + 1s * i }
}
