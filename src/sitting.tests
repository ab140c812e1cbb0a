// How a sitting starts: the folder, which year it opens, the refusals, the record and --years.
import io
import system { FakeDisk }
import server/scenarios { CommandResult, run_command }
import ./helpers/setups
import ./helpers/windows {
  Window, at_finchs, ellerys_line, finchs_line, listed_years, meet_ellery, nothing_done,
  read_first_save, refusal_of,
}
import ./main { on_a_new_machine }

test "--saves names the folder, which is made if it's missing" with scenarios {
  on_a_new_machine(() => {
    Window.new("--seed 1 --saves my/years").quit("\rrqy")
    expect scenarios.read_file_bytes("my/years/countryside-1.save") is not none
    expect Window.new("--seed 1").shows("set out")
    expect Window.new("--seed 1 --saves my/years").shows("stands at Tue 2 Mar 1830, 8 am.")
  })
}

test "a folder that can't be made is refused, with a word about --no-save" with scenarios {
  on_a_new_machine(() => {
    scenarios.write_file("plain", "a file")
    for options in ["--saves plain", "--saves plain/below --seed 1", "HOME="] {
      expect refusal_of(options).contains("--no-save")
    }
  })
}

test "a new countryside has no save, good or bad, and isn't open in another window"
    with Fs, Disk, FileInfo, FileControl = FakeDisk.new() {
  saves = Folder { path: "saves" }
  saves.make()
  occupy(saves, 5).ensure_saved(setups.after_resting(5, 365))
  io.save("saves/countryside-6.save", "")
  _other_window = occupy(saves, 7)
  expect open_new_countryside(saves, 5).0.app.state.seed == 8
}

const second_save = "/home/me/.grinders-round/countryside-2.save"

test "a bad save is refused and left alone, and other countrysides still play" with scenarios {
  damage = each("emptied", "cut in half", "changed")
  on_a_new_machine(() => {
    meet_ellery().quit()
    Window.new("--seed 2").quit("\rrqy")
    var contents = scenarios.read_file_bytes(second_save) else panic("it wasn't saved")
    match damage {
      "emptied" => contents.clear()
      "cut in half" => contents.truncate(contents.size / 2)
      else => contents[contents.size / 2] ^= 1
    }

    scenarios.write_file(second_save, contents)
    for options in ["", "--seed 2", "--seed 2 --new"] {
      expect refusal_of(options)
        == "Can't read the save \"{second_save}\": it's cut short or damaged."
    }

    expect run_command("--years")
      == CommandResult { exit_code: 1, stdout: ellerys_line, stderr: "{refusal_of("")}\n" }
    for options in ["--seed 1", "--new", "--seed 2 --no-save"] { Window.new(options).quit("\rrqy") }
    expect scenarios.read_file_bytes(second_save) == contents
  })
}

test "a save that's copied to another countryside's name is refused" with scenarios {
  on_a_new_machine(() => {
    at_finchs().quit()
    scenarios.write_file(second_save, read_first_save())
    refusal = "Can't read the save \"{second_save}\": it's another countryside's."
    expect refusal_of("--seed 2") == refusal
    expect run_command("--years")
      == CommandResult { exit_code: 1, stdout: finchs_line(), stderr: "{refusal}\n" }
  })
}

fn Window.rest_all_year(self, expected: Str) {
  @process.type_text("r".repeat(365))
  scenarios.wait(60s)
  @press("", expected)
}

test "a finished year is counted once, and one that's given up isn't counted" with scenarios {
  on_a_new_machine(() => {
    first = meet_ellery()
    first.rest_all_year("Finished 1, best 1s 5d.")
    first.press("u", "There's nothing to take back.")
    first.kill()

    // A change to the round saves the finished year again.
    for key in ["1", "2"] {
      again = Window.new("--seed 1")
      again.press("u", "There's nothing to take back.")
      expect again.shows("Finished 1, best 1s 5d.")
      again.press("\t{key}\t\t", "Mon 10 May 1830    lost to Rook")
      again.quit("q")
    }

    elsewhere = Window.new("")
    expect elsewhere.shows("set out")

    given_up = Window.new("--seed 1 --new")
    expect given_up.shows("set out") and not given_up.shows("gives up")
    given_up.quit("\re2\rf2\rqy")

    second = Window.new("--seed 1 --new")
    second.press("\r", "next stop")
    second.rest_all_year("Finished 2, best 1s 5d.")
    expect listed_years()
      == "Countryside 1, Tue 1 Mar 1831: {nothing_done} Finished 2, best 1s 5d.\n"
  })
}

test "--years lists by number, and just looking at a year doesn't change it" with scenarios {
  on_a_new_machine(() => {
    expect listed_years() == "No years yet.\n"
    Window.new("--seed 10").quit("\rrrqy")
    meet_ellery().quit()
    Window.new("--seed 2").quit("\rrqy")
    Window.new("--seed 10").quit("\r\t\t\tqy")
    Window.new("--seed 7").quit("q")
    scenarios.write_file("/home/me/.grinders-round/notes.txt", "Ellery pays well")

    expect Window.new("").shows("Countryside 2 stands at Tue 2 Mar 1830, 8 am.")
    expect listed_years()
      == ellerys_line
        + "Countryside 2, Tue 2 Mar 1830: {nothing_done}\n"
        + "Countryside 10, Wed 3 Mar 1830: {nothing_done}\n"
  })
}
