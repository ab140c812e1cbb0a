// These tests run the real main, in windows that share a simulated disk.
import extra/tui
import server/scenarios { CommandResult, HostProcess, run_command, start_command }
import ./main as program

fn on_a_new_machine(scene: fn()) { program.on_a_machine(["HOME=/home/me"], scene) }

data Window { process: HostProcess }

fn Window.new(options: Str) -> Window {
  window = Window { process: start_command(options, has_terminal: true) }
  window.press("", "Purse")
  window
}

fn Window.screen(self) -> Text {
  var pane = tui.Pane.new(80, 24, 0)
  _ = pane.push(@process.terminal_output().bytes)
  pane.frame(0).text()
}

fn Window.shows(self, text: Str) -> Bool { @screen().contains(text) }

// Types the keys, and waits for the screen to show the text.
fn Window.press(self, keys: Str, expected: Str) {
  @process.type_text(keys)
  for _ in 0..500 {
    if @shows(expected) { return }
    scenarios.wait(10ms)  // That's soon enough to catch each step of a walk.
  }

  expect @screen().contains(expected)
}

fn Window.quit(self, keys: Str = "qy", exit_code: Int = 0) {
  @process.type_text(keys)
  expect @process.wait_for_exit(5s) == exit_code
}

fn Window.kill(self) {
  @process.signal(:kill)
  expect @process.wait_for_exit(5s) is not none
}

fn meet_ellery() -> Window {
  window = Window.new("--seed 1")
  window.press("\re2\r", "Purse 1s 5d")
  window
}

// Returns the one line that says why.
fn refusal_of(options: Str) -> Text {
  ended = run_command(options)
  expect ended.exit_code == 1 and ended.stdout == "" and ended.stderr.count("\n") == 1
  ended.stderr.trim()
}

test "a promise that he has seen outlasts a kill or a power cut" with scenarios {
  is_power_cut = each(false, true)
  on_a_new_machine(() => {
    first = meet_ellery()
    if is_power_cut { scenarios.power_loss() } else { first.kill() }

    window = Window.new("--seed 1")
    expect window.shows("Countryside 1 stands at Mon 1 Mar 1830, 5 pm.")
    expect window.shows("Enter carry on") and window.shows("in the last 70 days.")
    window.press("\r", "Ellery paid 1s 5d, and will look for you by 10 May.")
    expect window.shows("Purse 1s 5d")
    window.press("\t\t\t", "Mon 10 May 1830")
  })
}

test "a job with no promise wasn't done, and a change to the round is kept" with scenarios {
  on_a_new_machine(() => {
    first = meet_ellery()
    first.press("f2", "I'll be back by")
    first.quit("\x03", 130)

    second = Window.new("--seed 1")
    second.press("\r", "next stop")
    expect second.shows("Tue 2 Mar 1830, 11 am") and second.shows("Purse 1s 5d")
    second.press("\r2", "back by Tue 11 May 1830")
    second.press("\rs\t1", " Q ")
    second.kill()

    third = Window.new("--seed 1")
    third.press("\r\t", "Once around")
    expect third.shows("Wed 3 Mar 1830, 8 am") and third.shows("Purse 3s 2d")
    rows = third.screen().lines().map(line => line.words().list().last_items(5).join(" "))
    expect rows[2] == "Finch Q 3 Mar 69" and rows[3] == "Ellery L 3 Mar 68"
  })
}

// He's one step along the road east from Finch's door, which forks at 4 pm the next day.
fn in_mid_walk() -> Window {
  window = Window.new("--seed 1")
  window.press("\rf", "Finch the")
  window.press("\x1b", "next stop")
  window.press("\x1b[C", "Mon 1 Mar 1830, noon")
  window
}

test "a walk is saved as it ends, as it's stopped, and as a key begins another" with scenarios {
  (keys, pause, moment) = each(
    ("", 1s, "Tue 2 Mar 1830, 4 pm"),
    ("\x1b", 1s, "Mon 1 Mar 1830, noon"),
    ("e", 0s, "Tue 2 Mar 1830, 4 pm"),
  )

  on_a_new_machine(() => {
    window = in_mid_walk()
    window.process.type_text(keys)
    scenarios.wait(pause)
    window.press("", moment)
    window.kill()
    expect Window.new("--seed 1").shows("stands at {moment}.")
  })
}

test "q says that the year is saved only once it is" with scenarios {
  on_a_new_machine(() => {
    window = Window.new("--seed 1")
    window.press("\rq", "Stop for now?")
    expect not window.shows("Your year is saved.")
    window.press("nrq", "Your year is saved.")
    Window.new("--seed 1 --no-save").press("\rrq", "The year so far isn't saved.")
  })
}

test "--saves names the folder, which is made if it's missing" with scenarios {
  on_a_new_machine(() => {
    Window.new("--seed 1 --saves my/years").quit("\rrqy")
    expect scenarios.read_file_bytes("my/years/countryside-1.save") is not none
    expect Window.new("--seed 1").shows("set out")
    expect Window.new("--seed 1 --saves my/years").shows("stands at Tue 2 Mar 1830, 8 am.")
  })
}

test "a folder that can't be made is refused, with a word about --no-save" with scenarios {
  on_a_new_machine(() => {
    scenarios.write_file("plain", "a file")
    for options in ["--saves plain", "--saves plain/below --seed 1", "HOME="] {
      expect refusal_of(options).contains("--no-save")
    }
  })
}

fn set_free_bytes(count: Int) {
  scenarios.main_host().edit_disk((edit disk) => { disk.free_bytes = count })
}

fn rest_on_a_full_disk() -> Window {
  window = meet_ellery()
  set_free_bytes(0)
  window.press("r", "Tue 2 Mar 1830")
  for (keys, expected) in [("", "next stop"), ("\t", "Once around"), ("\x1b?", "Late costs")] {
    window.press(keys, expected)
    expect window.shows("Not saved")
  }

  window.press("\r", "next stop")
  window
}

test "quitting on a full disk fails, and leaves the last good save" with scenarios {
  keys = each("y", "\x03")
  on_a_new_machine(() => {
    window = rest_on_a_full_disk()
    window.press("q", "Stop for now?")
    expect not window.shows("Your year is saved.")
    window.quit(keys, 1)
    expect window.process.terminal_output().contains("Your latest changes are lost.")
    expect Window.new("--seed 1").shows("stands at Mon 1 Mar 1830, 5 pm.")
  })
}

test "once there's room, the next change is saved, and the warning goes" with scenarios {
  on_a_new_machine(() => {
    window = rest_on_a_full_disk()
    set_free_bytes(1_000_000)
    window.press("r", "Wed 3 Mar 1830")
    expect not window.shows("Not saved")
    window.kill()
    expect Window.new("--seed 1").shows("stands at Wed 3 Mar 1830, 8 am.")
  })
}

test "quitting tries a failed save again" with scenarios {
  on_a_new_machine(() => {
    window = rest_on_a_full_disk()
    set_free_bytes(1_000_000)
    window.quit()
    expect Window.new("--seed 1").shows("stands at Tue 2 Mar 1830, 8 am.")
  })
}

test "a walk is saved where Ctrl-C or a closed window stops it" with scenarios {
  is_closed = each(false, true)
  on_a_new_machine(() => {
    window = in_mid_walk()
    if is_closed { window.process.signal(:hup) } else { window.process.type_text("\x03") }
    expect window.process.wait_for_exit(5s) is not none
    expect Window.new("--seed 1").shows("stands at Mon 1 Mar 1830, noon.")
  })
}
