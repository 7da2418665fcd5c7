// These tests run the real main on a fake terminal. Time is simulated, so waiting takes no time.
import sockets { FakeSignals }
import system { FakeEnv, FakeLog, FakeStdin, FakeStdout }
import unix { FakeTerminal }

with Env = FakeEnv.new(),
  Log = FakeLog.new(),
  Signals = FakeSignals.new(),
  Stdin = FakeStdin { input: [], stays_open: true },
  Stdout, Console = FakeStdout.new(),
  Terminal = FakeTerminal.new()

test "q quits, and the terminal is put back" {
  // If the q were lost, the program would rightly keep running.
  run_as_written()
  Stdin.after(1s, "h")
  Stdin.after(2s, "q")
  expect main() == 0 and Terminal.mode is :normal
  expect Stdout.out.contains("◆◆")
}

test "the valley is the one whose seed is given" {
  run_as_written()
  Env.arguments = ["4321"]
  Stdin.after(1s, "?")
  Stdin.after(2s, "q")
  Stdin.after(3s, "q")
  expect main() == 0 and Stdout.out.contains("4321")
}

test "a seed that isn't a whole number in range is refused" {
  (seed, message) =
    each(("abc", "SEED has to be an integer"), ("4294967296", "SEED must be from 0 to 4294967295"))
  Env.arguments = [seed]
  expect main() == 2 and Log.lines.any(line => line.contains(message))
}

test "after a doubled q the town is still there, and y ends the game with success" {
  run_as_written()
  Env.arguments = ["1"]
  Stdin.after(1s, "rHHHddqq")
  Stdin.after(2s, "nn")
  Stdin.after(3s, "qy")
  expect main() == 0 and Stdout.out.contains("1821")
}

test "Ctrl-C isn't a success" {
  run_as_written()
  Stdin.after(1s, "\x03")
  expect main() == 130
}

test "the terminal is put back after SIGTERM" {
  run_as_written()  // If the signal were lost, the program would rightly keep running.
  Signals.after(1s, :term)
  _ = main()
  expect Terminal.mode is :normal and Signals.exit_signal == :term
}

test "it says so if there's no terminal" {
  Terminal.attached = false
  expect main() == 1 and Log.lines.any(line => line.contains("can't use the terminal"))
}
