// A save that's deleted or damaged during play.
import server/scenarios
import ./helpers/keys { ctrl_c }
import ./helpers/windows {
  Window, at_finchs, finchs_line, first_save, listed_years, read_first_save, set_free_bytes,
}
import ./main { on_a_new_machine }

fn spoil_first_save(is_deleted: Bool) {
  contents = read_first_save()
  scenarios.remove_file(first_save)
  if not is_deleted { scenarios.write_file(first_save, contents[..10]) }
}

test "a save that's missing or damaged is written again before q says that it's saved"
    with scenarios {
  is_deleted = each(true, false)
  on_a_new_machine(() => {
    window = at_finchs()
    spoil_first_save(is_deleted)
    window.press("q", "Your year is saved.")
    expect listed_years() == finchs_line()
    window.quit("y")
  })
}

test "it's written again on quitting too, by y or by Ctrl-C" with scenarios {
  is_deleted = each(true, false)
  is_asked = each(true, false)
  on_a_new_machine(() => {
    window = at_finchs()
    if is_asked { window.press("q", "Your year is saved.") }
    spoil_first_save(is_deleted)
    if is_asked { window.quit("y") } else { window.quit(ctrl_c, 130) }
    expect listed_years() == finchs_line()
  })
}

test "if a missing save can't be written again, q warns of it, and quitting fails" with scenarios {
  on_a_new_machine(() => {
    window = at_finchs()
    spoil_first_save(is_deleted: true)
    set_free_bytes(0)
    window.press("q", "Your latest changes will be lost")
    window.quit("y", 1)
  })
}

test "an intact save isn't rewritten, so quitting needs no room on the disk" with scenarios {
  is_carrying_on = each(false, true)
  on_a_new_machine(() => {
    var window = at_finchs()
    if is_carrying_on {
      window.quit()
      window = Window.new("")
      window.press("\r", "next stop")
    }

    set_free_bytes(0)
    window.press("q", "Your year is saved.")
    window.quit("y")
  })
}

test "writing a lost save again doesn't make its year the one that changed last" with scenarios {
  on_a_new_machine(() => {
    at_finchs().quit()
    Window.new("--seed 2").quit("\rrqy")
    window = Window.new("--seed 1")
    lost = read_first_save()
    spoil_first_save(is_deleted: true)
    window.quit("q")
    expect read_first_save() == lost
    expect Window.new("").shows("Countryside 2 stands at")
  })
}

const saves_folder = "/home/me/.grinders-round"

test "a folder that's deleted isn't made again, and saving works once it's back" with scenarios {
  on_a_new_machine(() => {
    window = at_finchs()
    host = scenarios.main_host()
    scenarios.remove_file(first_save)
    scenarios.remove_file("{saves_folder}/.countryside-1.lock")
    host.edit_disk((edit disk) => { _ = disk.folders.swap_remove(saves_folder) })

    window.press("r", "Thu 4 Mar 1830")
    expect window.shows("Not saved")
    host.edit_disk((edit disk) => {
      expect not disk.is_folder(saves_folder)
      disk.folders[saves_folder] = true
    })

    window.press("r", "Fri 5 Mar 1830")
    expect not window.shows("Not saved") and listed_years() == finchs_line("Fri 5 Mar")
  })
}
