// Returns the text on the screen after these keys are typed.
fn screen_after(keys: Str) -> Text {
  var state = Game.new(1), session = ui.Session.new((80, 24))
  session.send_keys(keys)
  frame = session.render((edit provider) => with ui.View = edit provider { show(edit state) })
  frame.text()
}

test "resting brings the next morning" {
  expect screen_after("").contains("Mon 1 Mar 1830, 8 am")
  expect screen_after("rr").contains("Wed 3 Mar 1830, 8 am")
}
