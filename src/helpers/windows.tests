// Windows that run the real main, on a machine whose disk is simulated. A test that uses them
// begins with `on_a_new_machine`.
import extra/tui
import server/scenarios { HostProcess, run_command, start_command }
import ./keys { escape, right }

pub data Window { process: HostProcess }

pub fn Window.new(options: Str) -> Window {
  window = Window { process: start_command(options, has_terminal: true) }
  window.press("", "Purse")
  window
}

pub fn Window.frame(self) -> tui.Frame {
  var pane = tui.Pane.new(80, 24, 0)
  _ = pane.push(@process.terminal_output().bytes)
  pane.frame(0)
}

pub fn Window.screen(self) -> Text { @frame().text() }

pub fn Window.shows(self, text: Str) -> Bool { @screen().contains(text) }

// Types the keys, and waits for the screen to show the text.
pub fn Window.press(self, keys: Str, expected: Str) {
  @process.type_text(keys)
  for _ in 0..500 {
    if @shows(expected) { return }
    scenarios.wait(10ms)  // That's soon enough to catch each step of a walk.
  }

  expect @screen().contains(expected)
}

pub fn Window.quit(self, keys: Str = "qy", exit_code: Int = 0) {
  @process.type_text(keys)
  expect @process.wait_for_exit(5s) == exit_code
}

pub fn Window.kill(self) {
  @process.signal(:kill)
  expect @process.wait_for_exit(5s) is not none
}

pub fn listed_years() -> Text {
  ended = run_command("--years")
  expect ended.exit_code == 0 and ended.stderr == ""
  ended.stdout
}

// Returns the one line that says why.
pub fn refusal_of(options: Str) -> Text {
  ended = run_command(options)
  expect ended.exit_code == 1 and ended.stdout == "" and ended.stderr.count("\n") == 1
  ended.stderr.trim()
}

pub const nothing_done = "earned 0d. Promises: 0 kept, 0 broken, 0 open."

pub fn meet_ellery() -> Window {
  window = Window.new("--seed 1")
  window.press("\re2\r", "Purse 1s 5d")
  window
}

pub const ellerys_line =
  "Countryside 1, Mon 1 Mar 1830: earned 1s 5d. Promises: 0 kept, 0 broken, 1 open.\n"

// It's 8 am on 3 March, and he has promised Ellery 10 May and Finch 11 May.
pub fn at_finchs() -> Window {
  window = meet_ellery()
  window.press("f2\r", "Purse 3s 2d")
  window
}

pub fn finchs_line(date: Str = "Wed 3 Mar") -> Text {
  "Countryside 1, {date} 1830: earned 3s 2d. Promises: 0 kept, 0 broken, 2 open.\n"
}

// He's one step along the road east from Finch's door, which forks at 4 pm the next day.
pub fn in_mid_walk() -> Window {
  window = Window.new("--seed 1")
  window.press("\rf", "Finch the")
  window.press(escape, "next stop")
  window.press(right, "Mon 1 Mar 1830, noon")
  window
}

pub const first_save = "/home/me/.grinders-round/countryside-1.save"

pub fn read_first_save() -> List<u8> {
  scenarios.read_file_bytes(first_save) else panic("it wasn't saved")
}

pub fn set_free_bytes(count: Int) {
  scenarios.main_host().edit_disk((edit disk) => { disk.free_bytes = count })
}
