// The step back that u gives, from one sitting to the next.
import system { FakeDisk }
import server/scenarios
import ./diary
import ./folder { Folder }
import ./helpers/keys { ctrl_c, escape, right }
import ./helpers/windows { Window, at_finchs, in_mid_walk, listed_years, nothing_done }
import ./main { on_a_new_machine }
import ./round
import ./save { Save }
import ./sitting
import ./tenancy { occupy }

test "taking back is saved before it's shown" with scenarios {
  on_a_new_machine(() => {
    window = at_finchs()
    window.press(right, "Thu 4 Mar 1830, 2 pm")
    window.press("u", "Back to")
    window.kill()
    expect listed_years()
      == "Countryside 1, Wed 3 Mar 1830: earned 3s 2d. Promises: 0 kept, 0 broken, 2 open.\n"
  })
}

test "u with nothing to take back saves nothing, and on the welcome it sets out" with scenarios {
  on_a_new_machine(() => {
    window = Window.new("--seed 1")
    window.press("u", "next stop")
    expect not window.shows("take back")
    window.press("u", "There's nothing to take back.")
    window.quit()
    expect listed_years() == "No years yet.\n"
  })
}

test "a year that's back at its first hour is saved, and so are later changes" with scenarios {
  (keys, expected) = each(("r", "Tue 2 Mar"), ("e", "Ellery the"), ("e", ""))
  on_a_new_machine(() => {
    first = Window.new("--seed 1")
    first.press("\r{keys}", expected)
    first.press("u", "Back to Mon 1 Mar 1830, 8 am.")
    first.kill()
    expect listed_years() == "Countryside 1, Mon 1 Mar 1830: {nothing_done}\n"

    second = Window.new("")
    second.quit("\r\tfqy")
    expect second.process.terminal_output().contains(nothing_done)
    Window.new("").press("\r", "Next: Finch")
  })
}

test "carrying on keeps his one step back, with its round, and gives no second" with scenarios {
  on_a_new_machine(() => {
    first = at_finchs()
    first.press("e", "Ellery the")
    first.press(escape, "next stop")
    first.press("s", "Next: Finch")
    first.kill()

    second = Window.new("")
    second.press("\ru", "Back to Wed 3 Mar 1830, 8 am.")
    expect second.shows("Next: Ellery")
    second.kill()
    Window.new("").press("\ru", "There's nothing to take back.")
  })
}

test "a walk that Ctrl-C cut short can be taken back in the next sitting" with scenarios {
  on_a_new_machine(() => {
    in_mid_walk().quit(ctrl_c, 130)
    Window.new("").press("\ru", "Back to Mon 1 Mar 1830, 10 am.")
  })
}

// That leaves the very moves and round that were last saved.
test "taking back a walk that was never saved leaves no step back for the next sitting"
    with scenarios {
  on_a_new_machine(() => {
    window = in_mid_walk()
    window.press("u", "Back to Mon 1 Mar 1830, 10 am.")
    window.kill()
    Window.new("").press("\ru", "There's nothing to take back.")
  })
}

test "a save is refused if its step back undoes a job or nothing, or has an unknown door"
    with Fs, Disk, FileInfo, FileControl = FakeDisk.new() {
  step_back = each(
    diary.Bookmark { moves_made: 1, stops: [] },
    diary.Bookmark { moves_made: 3, stops: [] },
    diary.Bookmark { moves_made: 4, stops: [] },
    diary.Bookmark { moves_made: 2, stops: [round.Stop { id: 0, job: :quick }] },
  )

  year = diary.Diary { seed: 1, moves: [:walk(:west), :serve(:quick, 9), :rest], stops: [] }
  saves = Folder { path: "saves" }
  saves.make()
  occupy(saves, 1).ensure_saved(Save { year, earlier: none, changed: Clock.now(), step_back })
  expect sitting.open(saves, 1, false) fails :bad_save(_)
}
