// Two windows on one countryside: the lock, and what happens if a second gets in all the same.
import io
import random { Rng }
import system { FakeDisk }
import extra/tui
import server/scenarios { start_command }
import ./diary
import ./folder { Folder }
import ./helpers/keys { ctrl_c }
import ./helpers/windows {
  Window, at_finchs, ellerys_line, finchs_line, first_save, listed_years, meet_ellery,
  read_first_save, refusal_of,
}
import ./main { on_a_new_machine }
import ./own_saves { Memory, OwnSaves }
import ./save
import ./sitting { Sitting }
import ./tenancy { Tenancy }

test "a countryside is open in one window at a time, until that one is killed" with scenarios {
  on_a_new_machine(() => {
    first = meet_ellery()
    for options in ["", "--seed 1", "--seed 1 --new"] {
      expect refusal_of(options) == "Countryside 1 is open in another window."
    }

    expect listed_years() == ellerys_line
    expect Window.new("--seed 2").shows("set out")
    first.kill()
    expect Window.new("").shows("Countryside 1 stands at")
  })
}

test "of three windows that start at once, just one gets the countryside" with scenarios {
  on_a_new_machine(() => {
    started = List.filled_by(3, _ => start_command("--seed 1", has_terminal: true))
    scenarios.wait(1s)
    expect started.count(process => process.exit_code() is none) == 1
    expect started.count(process => process.terminal_output().contains("another window")) == 2
  })
}

// This leaves a window with the lock on a file that's no longer there. So does putting an exact
// copy in the folder's place, which also gives it a new file for its save.
fn lose_the_lock(is_copied: Bool) {
  scenarios.remove_file("/home/me/.grinders-round/.countryside-1.lock")
  if is_copied {
    contents = read_first_save()
    scenarios.remove_file(first_save)
    scenarios.write_file(first_save, contents)
  }
}

// Returns the first window, which is still at Finch's. The second has done a job for Ellery.
fn overtaken_at_finchs(is_copied: Bool) -> Window {
  first = at_finchs()
  lose_the_lock(is_copied)
  Window.new("--seed 1").quit("\re2\rqy")
  first
}

const second_windows_line =
  "Countryside 1, Thu 4 Mar 1830: earned 3s 3d. Promises: 1 kept, 0 broken, 2 open.\n"

test "if a second window gets in, the first doesn't write over its promise" with scenarios {
  is_copied = each(false, true)
  on_a_new_machine(() => {
    first = overtaken_at_finchs(is_copied)
    first.press("r", "Thu 4 Mar 1830")
    expect first.shows("Not saved")
    first.press("q", "Your latest changes will be lost")
    first.quit("y", 1)
    why = "\"{first_save}\" has a year that this window didn't open or save"
    expect first.process.terminal_output()
      .contains("Not saved: {why}. Your latest changes are lost.")
    expect listed_years() == second_windows_line
  })
}

test "once the other window's save is moved away, the first saves again" with scenarios {
  on_a_new_machine(() => {
    first = overtaken_at_finchs(is_copied: true)
    first.press("r", "Not saved")
    scenarios.remove_file(first_save)
    first.press("r", "Fri 5 Mar 1830")
    expect not first.shows("Not saved") and listed_years() == finchs_line("Fri 5 Mar")
  })
}

test "an exact copy of a window's save counts as its own" with scenarios {
  on_a_new_machine(() => {
    window = at_finchs()
    lose_the_lock(is_copied: true)
    window.press("r", "Thu 4 Mar 1830")
    expect not window.shows("Not saved") and listed_years() == finchs_line("Thu 4 Mar")
  })
}

test "quitting fails if another window's save is there, even with no change since" with scenarios {
  is_copied = each(false, true)
  keys = each("qy", ctrl_c)
  on_a_new_machine(() => {
    overtaken_at_finchs(is_copied).quit(keys, 1)
    expect listed_years() == second_windows_line
  })
}

test "of two windows that save at the same moment, one is told that it's not saved" with scenarios {
  on_a_new_machine(() => {
    first = at_finchs()
    lose_the_lock(is_copied: false)
    second = Window.new("--seed 1")
    second.press("\r\r2", "I'll be back by")
    simulate(only: [], () => {
      first.process.type_text("r")
      second.process.type_text("\r")
      scenarios.wait(60s)
    })

    expect first.shows("Not saved") != second.shows("Not saved")
    expect listed_years().contains("1 kept") == first.shows("Not saved")
  })
}

const shared_save = "saves/countryside-1.save"

fn shared_file() -> List<u8>? {
  io.read(shared_save) catch io.Error { reason: :missing, .. } { none }
}

// Deletes the save, damages it, or puts back any of those that have been written.
fn meddle(good: [List<u8>], edit rng: Rng) {
  var contents = copy (rng.choice(good) else return)
  at = rng.below(contents.size)
  match rng.below(5) {
    0 => return io.remove(shared_save)
    1 => contents.truncate(at)
    2 => contents[at] ^= 1
    else => {}
  }

  io.save(shared_save, contents)
}

// A window that has got into countryside 1, whether or not another has it open. `own` is the test's
// note of the saves that it has opened or written.
data Sharer { current: Sitting, tenancy: Tenancy, memory: Memory, own: List<List<u8>> }

fn Sharer.new(is_afresh: Bool) -> Sharer {
  io.remove("saves/.countryside-1.lock")
  var memory = Memory.new()
  (opened, tenancy) = with OwnSaves = edit memory {
    sitting.open(Folder { path: "saves" }, 1, is_afresh)
  }

  var current = opened
  current.app.press(:enter)
  Sharer { current, tenancy, memory, own: if shared_file() is some(found) { [found] } else { [] } }
}

fn Sharer.is_on_disk(self) -> Bool {
  found = save.decode(shared_file() else return false) else return false
  found.year == diary.of(@current.app.state) and found.step_back == @current.app.step_back.to_save()
}

// `good` has every save that any window has written.
fn Sharer.is_anothers(self, good: [List<u8>]) -> Bool {
  shared_file() is some(found) and good.has(found) and not @own.has(found)
}

fn Sharer.check_key(edit self, key: tui.Key, edit good: List<List<u8>>) {
  before = shared_file()
  is_anothers = @is_anothers(good)
  @current.app.press(key)
  is_asking = @current.app.notice is :quit_question
  needs_saving = @current.has_anything_new() or (is_asking and @current.app.has_time_passed())
  with OwnSaves = edit @memory { @current.save_changes(@tenancy) }

  after = shared_file()
  if is_anothers { expect after == before }
  if needs_saving { expect (@current.saving() is :failed) == is_anothers }
  if (needs_saving or is_asking) and @current.saving() is :saved { expect @is_on_disk() }

  if after != before and after is some(written) {
    @own.push(written)
    good.push(written)
  }
}

fn Sharer.check_closing(edit self, edit good: List<List<u8>>) {
  before = shared_file()
  is_anothers = @is_anothers(good)
  var has_failed = false
  with OwnSaves = edit @memory {
    @current.close(@tenancy) catch _ { has_failed = true }
  }

  expect has_failed == (is_anothers and @current.app.has_time_passed())
  if @current.app.has_time_passed() and not is_anothers {
    expect @is_on_disk()
    good.push(shared_file() else panic("it's on the disk"))
  } else {
    expect shared_file() == before
  }
}

test "whatever befalls the file, a window saves unless another's good save is there" (seed: u32)
    with Fs, Disk, FileInfo, FileControl = FakeDisk.new() {
  run_as_written()  // With no faults, there's an exact answer.
  typing: List<Str> = ["r", "r", "u", "s", "qn", "e1\r", "f2\r"]
  var rng = random.new(seed), good = List<List<u8>>()
  var windows: List<Sharer> = [Sharer.new(false), Sharer.new(false)]
  for _ in 0..80 {
    side = rng.below(2)
    match rng.below(20) {
      0 | 1 => {
        if rng.chance(0.7) { windows[side].check_closing(edit good) }  // or else it's killed
        windows[side] = Sharer.new(rng.chance(0.3)) catch :bad_save(_) { continue }
      }
      2..=7 => meddle(good, edit rng)
      else => for char in typing[rng.below(typing.size)].chars {
        windows[side].check_key(if char == '\r' { :enter } else { :char(char) }, edit good)
      }
    }
  }
}
