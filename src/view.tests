fn screen_of(edit current: App, edit session: ui.Session) -> Text {
  session.render((edit provider) => with ui.View = edit provider { show(edit current) }).text()
}

// Returns the text on the screen after these keys are typed in countryside 1, and any walk is over.
fn screen_after(keys: Str) -> Text {
  var current = App.new(1), session = ui.Session.new((80, 24))
  session.send_keys(keys, uses_alt: false)
  _ = screen_of(edit current, edit session)
  while current.walk is not none { current.take_step() }
  screen_of(edit current, edit session)
}

test "resting brings the next morning" {
  expect screen_after("").contains("Mon 1 Mar 1830, 8 am")
  expect screen_after("rr").contains("Wed 3 Mar 1830, 8 am")
}

test "a walk goes on by itself" {
  var current = App.new(1), session = ui.Session.new((80, 24))
  session.send_keys("\x1b[C")
  expect screen_of(edit current, edit session).contains("8 am")
  session.advance(step_time)
  expect screen_of(edit current, edit session).contains("10 am")
}

test "a window that's too small says so" {
  var current = App.new(1), session = ui.Session.new(each((79, 24), (80, 23)))
  expect screen_of(edit current, edit session).contains("Needs an 80 by 24 window")
}
