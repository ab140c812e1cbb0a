// These tests run the real main, in windows that share a simulated disk.
import io
import random { Rng }
import system { FakeDisk }
import extra/tui
import server/scenarios { CommandResult, run_command, start_command }
import ./game { Game }
import ./helpers/keys { ctrl_c, escape, left, right, up }
import ./helpers/screens { lines_of }
import ./helpers/setups
import ./helpers/windows {
  Window, at_finchs, ellerys_line, finchs_line, first_save, in_mid_walk, listed_years, meet_ellery,
  nothing_done, read_first_save, refusal_of, set_free_bytes,
}
import ./main { on_a_new_machine }
import ./own_saves { Memory, OwnSaves }
import ./round
import ./save

test "a promise that he has seen outlasts a kill or a power cut" with scenarios {
  is_power_cut = each(false, true)
  on_a_new_machine(() => {
    first = meet_ellery()
    if is_power_cut { scenarios.power_loss() } else { first.kill() }

    window = Window.new("")
    expect window.shows("Countryside 1 stands at Mon 1 Mar 1830, 5 pm.")
    expect window.shows("Enter carry on") and window.shows("in the last 70 days.")
    window.press("\r", "Ellery paid 1s 5d, and will look for you by 10 May.")
    expect window.shows("Purse 1s 5d")
    window.press("\t\t\t", "Mon 10 May 1830")
  })
}

test "a job with no promise wasn't done, and a change to the round is kept" with scenarios {
  on_a_new_machine(() => {
    first = meet_ellery()
    first.press("f2", "I'll be back by")
    first.quit(ctrl_c, 130)

    second = Window.new("--seed 1")
    second.press("\r", "next stop")
    expect second.shows("Tue 2 Mar 1830, 11 am") and second.shows("Purse 1s 5d")
    second.press("\r2", "back by Tue 11 May 1830")
    second.press("\rs\t1", " Q ")
    second.kill()

    third = Window.new("--seed 1")
    third.press("\r\t", "Once around")
    expect third.shows("Wed 3 Mar 1830, 8 am") and third.shows("Purse 3s 2d")
    rows = third.screen().lines().map(line => line.words().list().last_items(5).join(" "))
    expect rows[2] == "Finch Q 3 Mar 69" and rows[3] == "Ellery L 3 Mar 68"
  })
}

test "a walk is saved as it ends, as it's stopped, and as a key begins another" with scenarios {
  (keys, pause, moment) = each(
    ("", 1s, "Tue 2 Mar 1830, 4 pm"),
    (escape, 1s, "Mon 1 Mar 1830, noon"),
    ("e", 0s, "Tue 2 Mar 1830, 4 pm"),
  )

  on_a_new_machine(() => {
    window = in_mid_walk()
    window.process.type_text(keys)
    scenarios.wait(pause)
    window.press("", moment)
    window.kill()
    expect Window.new("--seed 1").shows("stands at {moment}.")
  })
}

test "q says that the year is saved only once it is" with scenarios {
  on_a_new_machine(() => {
    window = Window.new("--seed 1")
    window.press("\rq", "Stop for now?")
    expect not window.shows("Your year is saved.")
    window.press("nrq", "Your year is saved.")
    Window.new("--seed 1 --no-save").press("\rrq", "The year so far isn't saved.")
  })
}

test "--saves names the folder, which is made if it's missing" with scenarios {
  on_a_new_machine(() => {
    Window.new("--seed 1 --saves my/years").quit("\rrqy")
    expect scenarios.read_file_bytes("my/years/countryside-1.save") is not none
    expect Window.new("--seed 1").shows("set out")
    expect Window.new("--seed 1 --saves my/years").shows("stands at Tue 2 Mar 1830, 8 am.")
  })
}

test "a folder that can't be made is refused, with a word about --no-save" with scenarios {
  on_a_new_machine(() => {
    scenarios.write_file("plain", "a file")
    for options in ["--saves plain", "--saves plain/below --seed 1", "HOME="] {
      expect refusal_of(options).contains("--no-save")
    }
  })
}

fn rest_on_a_full_disk() -> Window {
  window = meet_ellery()
  set_free_bytes(0)
  window.press("r", "Tue 2 Mar 1830")
  for (keys, expected) in [("", "next stop"), ("\t", "Once around"), ("{escape}?", "Late costs")] {
    window.press(keys, expected)
    expect window.shows("Not saved")
  }

  window.press("\r", "next stop")
  window
}

test "quitting on a full disk fails, and leaves the last good save" with scenarios {
  keys = each("y", ctrl_c)
  on_a_new_machine(() => {
    window = rest_on_a_full_disk()
    window.press("q", "Stop for now?")
    expect not window.shows("Your year is saved.")
    window.quit(keys, 1)
    expect window.process.terminal_output().contains("Your latest changes are lost.")
    expect Window.new("--seed 1").shows("stands at Mon 1 Mar 1830, 5 pm.")
  })
}

test "once there's room, the next change is saved, and the warning goes" with scenarios {
  on_a_new_machine(() => {
    window = rest_on_a_full_disk()
    set_free_bytes(1_000_000)
    window.press("r", "Wed 3 Mar 1830")
    expect not window.shows("Not saved")
    window.kill()
    expect Window.new("--seed 1").shows("stands at Wed 3 Mar 1830, 8 am.")
  })
}

test "q and quitting each try a failed save again" with scenarios {
  is_asked = each(false, true)
  on_a_new_machine(() => {
    window = rest_on_a_full_disk()
    if is_asked { window.press("q", "Your latest changes will be lost") }
    set_free_bytes(1_000_000)
    if not is_asked { window.press("q", "Your year is saved.") }
    window.quit("y")
    expect Window.new("--seed 1").shows("stands at Tue 2 Mar 1830, 8 am.")
  })
}

test "a walk is saved where Ctrl-C or a closed window stops it" with scenarios {
  is_closed = each(false, true)
  on_a_new_machine(() => {
    window = in_mid_walk()
    if is_closed { window.process.signal(:hup) } else { window.process.type_text(ctrl_c) }
    expect window.process.wait_for_exit(5s) is not none
    expect Window.new("--seed 1").shows("stands at Mon 1 Mar 1830, noon.")
  })
}

test "quitting every morning shows just what one sitting does" with scenarios {
  on_a_new_machine(() => {
    var window = Window.new("--seed 1")
    unbroken = Window.new("--seed 1 --no-save")
    for each in [window, unbroken] { each.press("\re2" + up.repeat(9) + "\r", "by 8 Mar.") }
    for day in 2..=13 {
      window.quit("rqy")
      window = Window.new("")
      window.press("\r", "next stop")
      unbroken.press("r", " {day} Mar 1830")
      if day == 8 {
        window.press("\r", "83%")
        lines = lines_of(window.frame())
        expect lines.any(line => line.contains("Most of the year") and line.contains(" 40 days "))
        expect lines.any(line => line.contains("2 lasting") and line.contains("  6d "))
        window.press(escape, "next stop")
      }

      screen = window.screen()
      expect screen == unbroken.screen()
      expect screen.count("9 Mar  Ellery waited all of 8 Mar") == if day >= 9 { 1 } else { 0 }
      expect screen.count("12 Mar  Rook has taken over Ellery's") == if day > 12 { 1 } else { 0 }
    }
  })
}

test "a countryside is open in one window at a time, until that one is killed" with scenarios {
  on_a_new_machine(() => {
    first = meet_ellery()
    for options in ["", "--seed 1", "--seed 1 --new"] {
      expect refusal_of(options) == "Countryside 1 is open in another window."
    }

    expect listed_years() == ellerys_line
    expect Window.new("--seed 2").shows("set out")
    first.kill()
    expect Window.new("").shows("Countryside 1 stands at")
  })
}

test "of three windows that start at once, just one gets the countryside" with scenarios {
  on_a_new_machine(() => {
    started = List.filled_by(3, _ => start_command("--seed 1", has_terminal: true))
    scenarios.wait(1s)
    expect started.count(process => process.exit_code() is none) == 1
    expect started.count(process => process.terminal_output().contains("another window")) == 2
  })
}

test "a year that's given up stays until time passes in the new one" with scenarios {
  on_a_new_machine(() => {
    meet_ellery().quit()
    sittings: List<(Str, Str, Text)> = [
      ("\r\teqy", "Mon 1 Mar 1830, 5 pm", ellerys_line),
      ("\rrqy", "Tue 2 Mar 1830, 8 am", "Countryside 1, Tue 2 Mar 1830: {nothing_done}\n"),
    ]

    for (keys, moment, line) in sittings {
      afresh = Window.new("--seed 1 --new")
      expect afresh.shows("This gives up your year at Mon 1 Mar 1830.") and afresh.shows("set out")
      afresh.quit(keys)

      later = Window.new("")
      expect later.shows("Countryside 1 stands at {moment}.")
      later.quit("q")
      expect listed_years() == line
    }
  })
}

const warning = "This gives up your year at Wed 3 Mar 1830."

fn at_the_warning() -> Window {
  at_finchs().quit()
  Window.new("--seed 1 --new")
}

test "the warning about giving up a year waits for an answer, and n, Esc or q quits"
    with scenarios {
  answer = each("n", escape, "q")
  on_a_new_machine(() => {
    window = at_the_warning()
    for key in [left, "r", "e", " ", "u"] {
      window.process.type_text(key)
      scenarios.wait(1s)
      expect window.shows(warning)
    }

    window.press("?", "Late costs")
    window.press("\r", warning)
    window.quit(answer)
    expect listed_years() == finchs_line()
  })
}

test "keys that are typed ahead don't undo his no" with scenarios {
  answer = each("n", "q")
  on_a_new_machine(() => {
    at_the_warning().quit("{answer}\rr")
    expect listed_years() == finchs_line()
  })
}

test "Enter at the warning sets out, and the help no longer leads back to it" with scenarios {
  on_a_new_machine(() => {
    window = at_the_warning()
    window.press("\r?", "Late costs")
    window.press("\rr", "Tue 2 Mar 1830")
    expect listed_years() == "Countryside 1, Tue 2 Mar 1830: {nothing_done}\n"
  })
}

test "a new countryside has no save, good or bad, and isn't open in another window"
    with Fs, Disk, FileInfo, FileControl = FakeDisk.new() {
  saves = Folder { path: "saves" }
  saves.make()
  saves.occupy(5).write(setups.after_resting(5, 365))
  io.save("saves/countryside-6.save", "")
  _other_window = saves.occupy(7)
  expect open_new_countryside(saves, 5).0.state.seed == 8
}

const second_save = "/home/me/.grinders-round/countryside-2.save"

test "a bad save is refused and left alone, and other countrysides still play" with scenarios {
  damage = each("emptied", "cut in half", "changed")
  on_a_new_machine(() => {
    meet_ellery().quit()
    Window.new("--seed 2").quit("\rrqy")
    var contents = scenarios.read_file_bytes(second_save) else panic("it wasn't saved")
    match damage {
      "emptied" => contents.clear()
      "cut in half" => contents.truncate(contents.size / 2)
      else => contents[contents.size / 2] ^= 1
    }

    scenarios.write_file(second_save, contents)
    for options in ["", "--seed 2", "--seed 2 --new"] {
      expect refusal_of(options)
        == "Can't read the save \"{second_save}\": it's cut short or damaged."
    }

    expect run_command("--years")
      == CommandResult { exit_code: 1, stdout: ellerys_line, stderr: "{refusal_of("")}\n" }
    for options in ["--seed 1", "--new", "--seed 2 --no-save"] { Window.new(options).quit("\rrqy") }
    expect scenarios.read_file_bytes(second_save) == contents
  })
}

fn Window.rest_all_year(self, expected: Str) {
  @process.type_text("r".repeat(365))
  scenarios.wait(60s)
  @press("", expected)
}

test "a finished year is counted once, and one that's given up isn't counted" with scenarios {
  on_a_new_machine(() => {
    first = meet_ellery()
    first.rest_all_year("Finished 1, best 1s 5d.")
    first.press("u", "There's nothing to take back.")
    first.kill()

    // A change to the round saves the finished year again.
    for key in ["1", "2"] {
      again = Window.new("--seed 1")
      again.press("u", "There's nothing to take back.")
      expect again.shows("Finished 1, best 1s 5d.")
      again.press("\t{key}\t\t", "Mon 10 May 1830    lost to Rook")
      again.quit("q")
    }

    elsewhere = Window.new("")
    expect elsewhere.shows("set out")

    given_up = Window.new("--seed 1 --new")
    expect given_up.shows("set out") and not given_up.shows("gives up")
    given_up.quit("\re2\rf2\rqy")

    second = Window.new("--seed 1 --new")
    second.press("\r", "next stop")
    second.rest_all_year("Finished 2, best 1s 5d.")
    expect listed_years()
      == "Countryside 1, Tue 1 Mar 1831: {nothing_done} Finished 2, best 1s 5d.\n"
  })
}

test "--years lists by number, and just looking at a year doesn't change it" with scenarios {
  on_a_new_machine(() => {
    expect listed_years() == "No years yet.\n"
    Window.new("--seed 10").quit("\rrrqy")
    meet_ellery().quit()
    Window.new("--seed 2").quit("\rrqy")
    Window.new("--seed 10").quit("\r\t\t\tqy")
    Window.new("--seed 7").quit("q")
    scenarios.write_file("/home/me/.grinders-round/notes.txt", "Ellery pays well")

    expect Window.new("").shows("Countryside 2 stands at Tue 2 Mar 1830, 8 am.")
    expect listed_years()
      == ellerys_line
        + "Countryside 2, Tue 2 Mar 1830: {nothing_done}\n"
        + "Countryside 10, Wed 3 Mar 1830: {nothing_done}\n"
  })
}

// The disk may fail at one of the changes that saving this key's move makes.
type Change = Int where 0 <= it <= 7
data Press { choice: u8, failing_change: Change? }
type Presses = List<Press> where it.size <= 15

// A sitting ends in a kill, or in one of the ways for the power to fail.
data Sitting { presses: Presses, power_cut: u8? }
type Sittings = List<Sitting> where it.size <= 4

test "whatever fails, he's left with the last year that was shown as saved, or a later one" (
  sittings: Sittings,
) with Fs, Disk, FileInfo, FileControl = FakeDisk.new() {
  run_as_written()  // The test chooses its own faults.
  special: List<tui.Key> = [:enter, :enter, :enter, :enter, :escape, :tab]
  keys = special + "efrs1u".char_list().map(char => tui.Key.char(char))
  saves = Folder { path: "saves" }
  var acceptable: List<(Game, Game?)> = [(Game.new(1), none)]
  for sitting in sittings {
    (opened, tenancy) = open(saves, 1, false)
    var current = opened
    for press in sitting.presses {
      Fs.failing_changes = if press.failing_change is some(change) { [change] } else { [] }
      current.press(keys[press.choice % keys.size])
      save_changes(edit current, tenancy)
      if current.state.now == 0 and current.saving is :nothing_yet { continue }
      if current.saving is not :failed { acceptable.clear() }
      acceptable.push((current.state, current.before))
    }

    Fs.failing_changes = []
    _ = take tenancy
    if sitting.power_cut is some(way) { Disk.restart(way) }
    (reopened, _) = open(saves, 1, false)
    expect acceptable.has((reopened.state, reopened.before))
  }
}

test "taking back is saved before it's shown" with scenarios {
  on_a_new_machine(() => {
    window = at_finchs()
    window.press(right, "Thu 4 Mar 1830, 2 pm")
    window.press("u", "Back to")
    window.kill()
    expect listed_years()
      == "Countryside 1, Wed 3 Mar 1830: earned 3s 2d. Promises: 0 kept, 0 broken, 2 open.\n"
  })
}

test "u with nothing to take back saves nothing, and on the welcome it sets out" with scenarios {
  on_a_new_machine(() => {
    window = Window.new("--seed 1")
    window.press("u", "next stop")
    expect not window.shows("take back")
    window.press("u", "There's nothing to take back.")
    window.quit()
    expect listed_years() == "No years yet.\n"
  })
}

test "a year that's back at its first hour is saved, and so are later changes" with scenarios {
  (keys, expected) = each(("r", "Tue 2 Mar"), ("e", "Ellery the"), ("e", ""))
  on_a_new_machine(() => {
    first = Window.new("--seed 1")
    first.press("\r{keys}", expected)
    first.press("u", "Back to Mon 1 Mar 1830, 8 am.")
    first.kill()
    expect listed_years() == "Countryside 1, Mon 1 Mar 1830: {nothing_done}\n"

    second = Window.new("")
    second.quit("\r\tfqy")
    expect second.process.terminal_output().contains(nothing_done)
    Window.new("").press("\r", "Next: Finch")
  })
}

test "carrying on keeps his one step back, with its round, and gives no second" with scenarios {
  on_a_new_machine(() => {
    first = at_finchs()
    first.press("e", "Ellery the")
    first.press(escape, "next stop")
    first.press("s", "Next: Finch")
    first.kill()

    second = Window.new("")
    second.press("\ru", "Back to Wed 3 Mar 1830, 8 am.")
    expect second.shows("Next: Ellery")
    second.kill()
    Window.new("").press("\ru", "There's nothing to take back.")
  })
}

test "a walk that Ctrl-C cut short can be taken back in the next sitting" with scenarios {
  on_a_new_machine(() => {
    in_mid_walk().quit(ctrl_c, 130)
    Window.new("").press("\ru", "Back to Mon 1 Mar 1830, 10 am.")
  })
}

// That leaves the very moves and round that were last saved.
test "taking back a walk that was never saved leaves no step back for the next sitting"
    with scenarios {
  on_a_new_machine(() => {
    window = in_mid_walk()
    window.press("u", "Back to Mon 1 Mar 1830, 10 am.")
    window.kill()
    Window.new("").press("\ru", "There's nothing to take back.")
  })
}

test "a save is refused if its step back undoes a job or nothing, or has an unknown door"
    with Fs, Disk, FileInfo, FileControl = FakeDisk.new() {
  bookmark = each(
    diary.Bookmark { moves_made: 1, stops: [] },
    diary.Bookmark { moves_made: 3, stops: [] },
    diary.Bookmark { moves_made: 4, stops: [] },
    diary.Bookmark { moves_made: 2, stops: [round.Stop { id: 0, job: :quick }] },
  )

  year = diary.Diary { seed: 1, moves: [:walk(:west), :serve(:quick, 9), :rest], stops: [] }
  saves = Folder { path: "saves" }
  saves.make()
  saves.occupy(1).write(Save { year, earlier: none, changed: Clock.now(), bookmark })
  expect open(saves, 1, false) fails :bad_save(_)
}

// This leaves a window with the lock on a file that's no longer there. So does putting an exact
// copy in the folder's place, which also gives it a new file for its save.
fn lose_the_lock(is_copied: Bool) {
  scenarios.remove_file("/home/me/.grinders-round/.countryside-1.lock")
  if is_copied {
    contents = read_first_save()
    scenarios.remove_file(first_save)
    scenarios.write_file(first_save, contents)
  }
}

// Returns the first window, which is still at Finch's. The second has done a job for Ellery.
fn overtaken_at_finchs(is_copied: Bool) -> Window {
  first = at_finchs()
  lose_the_lock(is_copied)
  Window.new("--seed 1").quit("\re2\rqy")
  first
}

const second_windows_line =
  "Countryside 1, Thu 4 Mar 1830: earned 3s 3d. Promises: 1 kept, 0 broken, 2 open.\n"

test "if a second window gets in, the first doesn't write over its promise" with scenarios {
  is_copied = each(false, true)
  on_a_new_machine(() => {
    first = overtaken_at_finchs(is_copied)
    first.press("r", "Thu 4 Mar 1830")
    expect first.shows("Not saved")
    first.press("q", "Your latest changes will be lost")
    first.quit("y", 1)
    expect listed_years() == second_windows_line
  })
}

test "once the other window's save is moved away, the first saves again" with scenarios {
  on_a_new_machine(() => {
    first = overtaken_at_finchs(is_copied: true)
    first.press("r", "Not saved")
    scenarios.remove_file(first_save)
    first.press("r", "Fri 5 Mar 1830")
    expect not first.shows("Not saved") and listed_years() == finchs_line("Fri 5 Mar")
  })
}

test "an exact copy of a window's save counts as its own" with scenarios {
  on_a_new_machine(() => {
    window = at_finchs()
    lose_the_lock(is_copied: true)
    window.press("r", "Thu 4 Mar 1830")
    expect not window.shows("Not saved") and listed_years() == finchs_line("Thu 4 Mar")
  })
}

fn spoil_first_save(is_deleted: Bool) {
  contents = read_first_save()
  scenarios.remove_file(first_save)
  if not is_deleted { scenarios.write_file(first_save, contents[..10]) }
}

test "a save that's missing or damaged is written again before q says that it's saved"
    with scenarios {
  is_deleted = each(true, false)
  on_a_new_machine(() => {
    window = at_finchs()
    spoil_first_save(is_deleted)
    window.press("q", "Your year is saved.")
    expect listed_years() == finchs_line()
    window.quit("y")
  })
}

test "it's written again on quitting too, by y or by Ctrl-C" with scenarios {
  is_deleted = each(true, false)
  is_asked = each(true, false)
  on_a_new_machine(() => {
    window = at_finchs()
    if is_asked { window.press("q", "Your year is saved.") }
    spoil_first_save(is_deleted)
    if is_asked { window.quit("y") } else { window.quit(ctrl_c, 130) }
    expect listed_years() == finchs_line()
  })
}

test "if a missing save can't be written again, q warns of it, and quitting fails" with scenarios {
  on_a_new_machine(() => {
    window = at_finchs()
    spoil_first_save(is_deleted: true)
    set_free_bytes(0)
    window.press("q", "Your latest changes will be lost")
    window.quit("y", 1)
  })
}

test "an intact save isn't rewritten, so quitting needs no room on the disk" with scenarios {
  is_carrying_on = each(false, true)
  on_a_new_machine(() => {
    var window = at_finchs()
    if is_carrying_on {
      window.quit()
      window = Window.new("")
      window.press("\r", "next stop")
    }

    set_free_bytes(0)
    window.press("q", "Your year is saved.")
    window.quit("y")
  })
}

test "writing a lost save again doesn't make its year the one that changed last" with scenarios {
  on_a_new_machine(() => {
    at_finchs().quit()
    Window.new("--seed 2").quit("\rrqy")
    window = Window.new("--seed 1")
    lost = read_first_save()
    spoil_first_save(is_deleted: true)
    window.quit("q")
    expect read_first_save() == lost
    expect Window.new("").shows("Countryside 2 stands at")
  })
}

test "quitting fails if another window's save is there, even with no change since" with scenarios {
  is_copied = each(false, true)
  keys = each("qy", ctrl_c)
  on_a_new_machine(() => {
    overtaken_at_finchs(is_copied).quit(keys, 1)
    expect listed_years() == second_windows_line
  })
}

const shared_save = "saves/countryside-1.save"

fn shared_file() -> List<u8>? {
  io.read(shared_save) catch io.Error { reason: :missing, .. } { none }
}

// Deletes the save, damages it, or puts back any of those that have been written.
fn meddle(good: [List<u8>], edit rng: Rng) {
  var contents = copy (rng.choice(good) else return)
  at = rng.below(contents.size)
  match rng.below(5) {
    0 => return io.remove(shared_save)
    1 => contents.truncate(at)
    2 => contents[at] ^= 1
    else => {}
  }

  io.save(shared_save, contents)
}

// A window that has got into countryside 1, whether or not another has it open. `own` is the test's
// note of the saves that it has opened or written.
data Sharer { current: App, tenancy: Tenancy, memory: Memory, own: List<List<u8>> }

fn Sharer.new(is_afresh: Bool) -> Sharer {
  io.remove("saves/.countryside-1.lock")
  var memory = Memory.new()
  (opened, tenancy) = with OwnSaves = edit memory { open(Folder { path: "saves" }, 1, is_afresh) }
  var current = opened
  current.press(:enter)
  Sharer { current, tenancy, memory, own: if shared_file() is some(found) { [found] } else { [] } }
}

fn Sharer.is_on_disk(self) -> Bool {
  found = save.decode(shared_file() else return false) else return false
  found.year == diary.of(@current.state) and found.bookmark == @current.bookmark()
}

// `good` has every save that any window has written.
fn Sharer.is_anothers(self, good: [List<u8>]) -> Bool {
  shared_file() is some(found) and good.has(found) and not @own.has(found)
}

fn Sharer.check_key(edit self, key: tui.Key, edit good: List<List<u8>>) {
  before = shared_file()
  is_anothers = @is_anothers(good)
  @current.press(key)
  is_asking = @current.notice is :quit_question
  needs_saving = @current.has_changed() or (is_asking and @current.has_time_passed())
  with OwnSaves = edit @memory { save_changes(edit @current, @tenancy) }

  after = shared_file()
  if is_anothers { expect after == before }
  if needs_saving { expect (@current.saving is :failed) == is_anothers }
  if (needs_saving or is_asking) and @current.saving is :saved { expect @is_on_disk() }

  if after != before and after is some(written) {
    @own.push(written)
    good.push(written)
  }
}

fn Sharer.check_closing(edit self, edit good: List<List<u8>>) {
  before = shared_file()
  is_anothers = @is_anothers(good)
  var has_failed = false
  with OwnSaves = edit @memory {
    close(@current, @tenancy) catch _ { has_failed = true }
  }

  expect has_failed == (is_anothers and @current.has_time_passed())
  if @current.has_time_passed() and not is_anothers {
    expect @is_on_disk()
    good.push(shared_file() else panic("it's on the disk"))
  } else {
    expect shared_file() == before
  }
}

test "whatever befalls the file, a window saves unless another's good save is there" (seed: u32)
    with Fs, Disk, FileInfo, FileControl = FakeDisk.new() {
  run_as_written()  // With no faults, there's an exact answer.
  typing: List<Str> = ["r", "r", "u", "s", "qn", "e1\r", "f2\r"]
  var rng = random.new(seed), good = List<List<u8>>()
  var windows: List<Sharer> = [Sharer.new(false), Sharer.new(false)]
  for _ in 0..80 {
    side = rng.below(2)
    match rng.below(20) {
      0 | 1 => {
        if rng.chance(0.7) { windows[side].check_closing(edit good) }  // or else it's killed
        windows[side] = Sharer.new(rng.chance(0.3)) catch :bad_save(_) { continue }
      }
      2..=7 => meddle(good, edit rng)
      else => for char in typing[rng.below(typing.size)].chars {
        windows[side].check_key(if char == '\r' { :enter } else { :char(char) }, edit good)
      }
    }
  }
}

test "of two windows that save at the same moment, one is told that it's not saved" with scenarios {
  on_a_new_machine(() => {
    first = at_finchs()
    lose_the_lock(is_copied: false)
    second = Window.new("--seed 1")
    second.press("\r\r2", "I'll be back by")
    simulate(only: [], () => {
      first.process.type_text("r")
      second.process.type_text("\r")
      scenarios.wait(60s)
    })

    expect first.shows("Not saved") != second.shows("Not saved")
    expect listed_years().contains("1 kept") == first.shows("Not saved")
  })
}
