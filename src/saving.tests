// What's saved and when, and that carrying on changes nothing.
import server/scenarios
import ./helpers/keys { ctrl_c, escape, up }
import ./helpers/screens { lines_of }
import ./helpers/windows { Window, in_mid_walk, listed_years, meet_ellery }
import ./main { on_a_new_machine }

test "a promise that he has seen outlasts a kill or a power cut" with scenarios {
  is_power_cut = each(false, true)
  on_a_new_machine(() => {
    first = meet_ellery()
    if is_power_cut { scenarios.power_loss() } else { first.kill() }

    window = Window.new("")
    expect window.shows("Countryside 1 stands at Mon 1 Mar 1830, 5 pm.")
    expect window.shows("Enter carry on") and window.shows("in the last 70 days.")
    window.press("\r", "Ellery paid 1s 5d, and will look for you by 10 May.")
    expect window.shows("Purse 1s 5d")
    window.press("\t\t\t", "Mon 10 May 1830")
  })
}

test "a job with no promise wasn't done, and a change to the round is kept" with scenarios {
  on_a_new_machine(() => {
    first = meet_ellery()
    first.press("f2", "I'll be back by")
    first.quit(ctrl_c, 130)

    second = Window.new("--seed 1")
    second.press("\r", "next stop")
    expect second.shows("Tue 2 Mar 1830, 11 am") and second.shows("Purse 1s 5d")
    second.press("\r2", "back by Tue 11 May 1830")
    second.press("\rs\t1", " Q ")
    second.kill()

    third = Window.new("--seed 1")
    third.press("\r\t", "Once around")
    expect third.shows("Wed 3 Mar 1830, 8 am") and third.shows("Purse 3s 2d")
    rows = third.screen().lines().map(line => line.words().list().last_items(5).join(" "))
    expect rows[2] == "Finch Q 3 Mar 69" and rows[3] == "Ellery L 3 Mar 68"
  })
}

test "a walk is saved as it ends, as it's stopped, and as a key begins another" with scenarios {
  (keys, pause, moment) = each(
    ("", 1s, "Tue 2 Mar 1830, 4 pm"),
    (escape, 1s, "Mon 1 Mar 1830, noon"),
    ("e", 0s, "Tue 2 Mar 1830, 4 pm"),
  )

  on_a_new_machine(() => {
    window = in_mid_walk()
    window.process.type_text(keys)
    scenarios.wait(pause)
    window.press("", moment)
    window.kill()
    expect Window.new("--seed 1").shows("stands at {moment}.")
  })
}

test "a walk is saved where Ctrl-C or a closed window stops it" with scenarios {
  is_closed = each(false, true)
  on_a_new_machine(() => {
    window = in_mid_walk()
    if is_closed { window.process.signal(:hup) } else { window.process.type_text(ctrl_c) }
    expect window.process.wait_for_exit(5s) is not none
    expect Window.new("--seed 1").shows("stands at Mon 1 Mar 1830, noon.")
  })
}

test "q says that the year is saved only once it is" with scenarios {
  on_a_new_machine(() => {
    window = Window.new("--seed 1")
    window.press("\rq", "Stop for now?")
    expect not window.shows("Your year is saved.")
    window.press("nrq", "Your year is saved.")
    Window.new("--seed 1 --no-save").press("\rrq", "The year so far isn't saved.")
  })
}

test "a way that isn't there takes no time, so there's nothing to save" with scenarios {
  on_a_new_machine(() => {
    window = Window.new("--seed 1")
    window.press("\r{up}", "There's no way north from here.")
    expect window.shows("Mon 1 Mar 1830, 8 am")
    window.press("q", "No time has passed, so there's nothing to save.")
    window.quit("y")
    expect listed_years() == "No years yet.\n"
  })
}

test "quitting every morning shows just what one sitting does" with scenarios {
  on_a_new_machine(() => {
    var window = Window.new("--seed 1")
    unbroken = Window.new("--seed 1 --no-save")
    for each in [window, unbroken] { each.press("\re2" + up.repeat(9) + "\r", "by 8 Mar.") }
    for day in 2..=13 {
      window.quit("rqy")
      window = Window.new("")
      window.press("\r", "next stop")
      unbroken.press("r", " {day} Mar 1830")
      if day == 8 {
        window.press("\r", "83%")
        lines = lines_of(window.frame())
        expect lines.any(line => line.contains("Most of the year") and line.contains(" 40 days "))
        expect lines.any(line => line.contains("2 lasting") and line.contains("  6d "))
        window.press(escape, "next stop")
      }

      screen = window.screen()
      expect screen == unbroken.screen()
      expect screen.count("9 Mar  Ellery waited all of 8 Mar") == if day >= 9 { 1 } else { 0 }
      expect screen.count("12 Mar  Rook has taken over Ellery's") == if day > 12 { 1 } else { 0 }
    }
  })
}
