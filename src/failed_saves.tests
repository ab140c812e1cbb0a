// Saving on a disk that's full or failing.
import system { FakeDisk }
import extra/tui
import server/scenarios
import ./folder { Folder }
import ./game { Game }
import ./helpers/keys { ctrl_c, escape }
import ./helpers/screens { Player }
import ./helpers/windows { Window, meet_ellery, set_free_bytes }
import ./main { on_a_new_machine }
import ./sitting

fn rest_on_a_full_disk() -> Window {
  window = meet_ellery()
  set_free_bytes(0)
  window.press("r", "Tue 2 Mar 1830")
  for (keys, expected) in [("", "next stop"), ("\t", "Once around"), ("{escape}?", "Late costs")] {
    window.press(keys, expected)
    expect window.shows("Not saved")
  }

  window.press("\r", "next stop")
  window
}

test "quitting on a full disk fails, and leaves the last good save" with scenarios {
  keys = each("y", ctrl_c)
  on_a_new_machine(() => {
    window = rest_on_a_full_disk()
    window.press("q", "Stop for now?")
    expect not window.shows("Your year is saved.")
    window.quit(keys, 1)
    expect window.process.terminal_output().contains("Your latest changes are lost.")
    expect Window.new("--seed 1").shows("stands at Mon 1 Mar 1830, 5 pm.")
  })
}

test "once there's room, the next change is saved, and the warning goes" with scenarios {
  on_a_new_machine(() => {
    window = rest_on_a_full_disk()
    set_free_bytes(1_000_000)
    window.press("r", "Wed 3 Mar 1830")
    expect not window.shows("Not saved")
    window.kill()
    expect Window.new("--seed 1").shows("stands at Wed 3 Mar 1830, 8 am.")
  })
}

test "q and quitting each try a failed save again" with scenarios {
  is_asked = each(false, true)
  on_a_new_machine(() => {
    window = rest_on_a_full_disk()
    if is_asked { window.press("q", "Your latest changes will be lost") }
    set_free_bytes(1_000_000)
    if not is_asked { window.press("q", "Your year is saved.") }
    window.quit("y")
    expect Window.new("--seed 1").shows("stands at Tue 2 Mar 1830, 8 am.")
  })
}

test "after a failed save, every screen says so, and still has the date and the purse"
    with Fs, Disk, FileInfo, FileControl = FakeDisk.new() {
  (opened, tenancy) = sitting.open(Folder { path: "saves" }, 1, false)
  var current = opened
  for key in [tui.Key.enter, :char('e'), :char('2'), :enter] { current.app.press(key) }
  Fs.free_bytes = 0
  current.save_changes(tenancy)

  var player = Player.at(current)
  player.type_ahead(
    each("", "\r", "\r2", "\t", "\t\t", "\t\t\t", "?", "q", "a", "f", "r".repeat(365))
  )
  bar = player.screen.lines()[0]
  expect bar.contains("Not saved") and bar.contains(" 1 Mar 183") and bar.contains("Purse 1s 5d")

  player.resize((24, 2))
  expect player.shows("Not saved")
}

// The disk may fail at one of the changes that saving this key's move makes.
type Change = Int where 0 <= it <= 7
data Press { choice: u8, failing_change: Change? }
type Presses = List<Press> where it.size <= 15

// What happens in one sitting. It ends in a kill, or in one of the ways for the power to fail.
data Stint { presses: Presses, power_cut: u8? }
type Stints = List<Stint> where it.size <= 4

test "whatever fails, he's left with the last year that was shown as saved, or a later one" (
  stints: Stints,
) with Fs, Disk, FileInfo, FileControl = FakeDisk.new() {
  run_as_written()  // The test chooses its own faults.
  special: List<tui.Key> = [:enter, :enter, :enter, :enter, :escape, :tab]
  keys = special + "efrs1u".char_list().map(char => tui.Key.char(char))
  saves = Folder { path: "saves" }
  var acceptable: List<(Game, Game?)> = [(Game.new(1), none)]
  for stint in stints {
    (opened, tenancy) = sitting.open(saves, 1, false)
    var current = opened
    for press in stint.presses {
      Fs.failing_changes = if press.failing_change is some(change) { [change] } else { [] }
      current.app.press(keys[press.choice % keys.size])
      current.save_changes(tenancy)
      if current.app.state.now == 0 and current.saving() is :nothing_yet { continue }
      if current.saving() is not :failed { acceptable.clear() }
      acceptable.push((current.app.state, current.app.step_back.year))
    }

    Fs.failing_changes = []
    _ = take tenancy
    if stint.power_cut is some(way) { Disk.restart(way) }
    (reopened, _) = sitting.open(saves, 1, false)
    expect acceptable.has((reopened.app.state, reopened.app.step_back.year))
  }
}
