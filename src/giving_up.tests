// Starting a countryside afresh, and the warning that this gives up a year.
import server/scenarios
import ./helpers/keys { escape, left }
import ./helpers/windows {
  Window, at_finchs, ellerys_line, finchs_line, listed_years, meet_ellery, nothing_done,
}
import ./main { on_a_new_machine }

test "a year that's given up stays until time passes in the new one" with scenarios {
  on_a_new_machine(() => {
    meet_ellery().quit()
    sittings: List<(Str, Str, Text)> = [
      ("\r\teqy", "Mon 1 Mar 1830, 5 pm", ellerys_line),
      ("\rrqy", "Tue 2 Mar 1830, 8 am", "Countryside 1, Tue 2 Mar 1830: {nothing_done}\n"),
    ]

    for (keys, moment, line) in sittings {
      afresh = Window.new("--seed 1 --new")
      expect afresh.shows("This gives up your year at Mon 1 Mar 1830.") and afresh.shows("set out")
      afresh.quit(keys)

      later = Window.new("")
      expect later.shows("Countryside 1 stands at {moment}.")
      later.quit("q")
      expect listed_years() == line
    }
  })
}

const warning = "This gives up your year at Wed 3 Mar 1830."

fn at_the_warning() -> Window {
  at_finchs().quit()
  Window.new("--seed 1 --new")
}

test "the warning about giving up a year waits for an answer, and n, Esc or q quits"
    with scenarios {
  answer = each("n", escape, "q")
  on_a_new_machine(() => {
    window = at_the_warning()
    for key in [left, "r", "e", " ", "u"] {
      window.process.type_text(key)
      scenarios.wait(1s)
      expect window.shows(warning)
    }

    window.press("?", "Late costs")
    window.press("\r", warning)
    window.quit(answer)
    expect listed_years() == finchs_line()
  })
}

test "keys that are typed ahead don't undo his no" with scenarios {
  answer = each("n", "q")
  on_a_new_machine(() => {
    at_the_warning().quit("{answer}\rr")
    expect listed_years() == finchs_line()
  })
}

test "Enter at the warning sets out, and the help no longer leads back to it" with scenarios {
  on_a_new_machine(() => {
    window = at_the_warning()
    window.press("\r?", "Late costs")
    window.press("\rr", "Tue 2 Mar 1830")
    expect listed_years() == "Countryside 1, Tue 2 Mar 1830: {nothing_done}\n"
  })
}
