// These tests run the real main on a fake terminal. Time is simulated, so waiting takes no time.
import sockets { FakeSignals }
import system { FakeDisk, FakeEnv, FakeLog, FakeStdin, FakeStdout }
import unix { FakeTerminal }
import ./helpers/keys { ctrl_c, ctrl_z }

fn env_with_home() -> FakeEnv {
  var env = FakeEnv.new()
  env.vars["HOME"] = "/home/me"
  env
}

with Env = env_with_home(),
  Fs, Disk, FileInfo, FileControl = FakeDisk.new(),
  Log = FakeLog.new(),
  Signals = FakeSignals.new(),
  Stdin = FakeStdin { input: [], stays_open: true },
  Stdout, Console = FakeStdout.new(),
  Terminal = FakeTerminal.new()

test "q quits, and the terminal is put back" {
  // If the q were lost, the program would rightly keep running.
  run_as_written()
  Stdin.after(1s, "\rr")
  Stdin.after(2s, "qy")
  expect main() == 0 and Terminal.mode is :normal
  expect Stdout.out.contains("Tue 2 Mar 1830: earned 0d.")
}

test "Ctrl-C isn't a success" {
  run_as_written()
  Stdin.after(1s, ctrl_c)
  expect main() == 130
}

test "in a window that's too small, Ctrl-C quits, and no other key does anything" {
  run_as_written()
  Env.arguments = ["--seed", "1"]
  Stdin.after(1s, "\re2")
  Terminal.after(2s, 80, 23)
  Signals.after(each(2s, 3.5s), :winch)  // Word of the resize may come after the keys.
  Stdin.after(3s, "\rr{ctrl_z}qy")
  Stdin.after(4s, ctrl_c)
  expect main() == 130 and Terminal.mode is :normal
  expect Stdout.out.contains("Mon 1 Mar 1830: earned 0d. Promises: 0 kept, 0 broken, 0 open.")
}

test "a window that's too small from the start keeps no key for later" {
  run_as_written()
  Terminal.columns = 79
  Stdin.after(0s, "\rrrr")
  Terminal.after(1s, 80, 24)
  Signals.after(1s, :winch)
  Stdin.after(2s, "\rrqy")
  expect main() == 0 and Stdout.out.contains("Tue 2 Mar 1830: earned 0d.")
}

test "the terminal is put back after SIGTERM" {
  run_as_written()  // If the signal were lost, the program would rightly keep running.
  Signals.after(1s, :term)
  _ = main()
  expect Terminal.mode is :normal and Signals.exit_signal == :term
}

test "it says so if there's no terminal" {
  Terminal.attached = false
  expect main() == 1 and Log.lines.any(line => line.contains("can't use the terminal"))
}

test "a seed chooses the countryside" {
  run_as_written()
  Env.arguments = ["--seed", "1"]
  Stdin.after(1s, "\re2\rqy")
  expect main() == 0
  expect Stdout.out.contains(
    "Countryside 1, Mon 1 Mar 1830: earned 1s 5d. Promises: 0 kept, 0 broken, 1 open."
  )
}

test "a seed that isn't a whole number in range is refused" {
  run_as_written()
  Env.arguments = ["--seed", each("-1", "4294967296", "ten")]
  expect main() == 2
}

test "--no-save plays with no home, and doesn't touch the disk" {
  run_as_written()
  Env.vars.clear()
  Env.arguments = ["--no-save", "--seed", "1"]
  Fs.failing_calls = [0]  // Any call at all would use this up.
  Stdin.after(1s, "\re2\rqy")
  expect main() == 0 and Fs.failing_calls == [0]
  expect Stdout.out.contains("earned 1s 5d.")
}

test "--years and --no-save refuse the options that they don't take" {
  run_as_written()
  mistake = each(
    "--years --seed 1",
    "--years --new",
    "--years --no-save",
    "--no-save --new",
    "--no-save --saves here",
  )

  Env.arguments = mistake.words().map(word => "{word}")
  expect main() == 2 and Fs.changes_tried == 0
}
