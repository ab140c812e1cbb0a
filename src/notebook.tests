// Types these keys on the round's page in countryside 1, where E and F are the doors in sight, and
// returns the round, with a small letter for a quick job.
fn round_after(keys: Str) -> Text {
  var state = Game.new(1), book = Notebook {}
  for char in keys.chars {
    key: Key = match char {
      '^' => :up
      'v' => :down
      '<' => :left
      '>' => :right
      '\r' => :enter
      else => :char(char)
    }

    _ = book.press(key, edit state)
  }

  var letters = ""
  for stop in state.circuit.stops {
    letters.push(u8(if stop.job is :quick { 'a' + stop.id } else { 'A' + stop.id }))
  }

  letters
}

test round_after {
  "efe"      => "EFE"
  "ef^e"     => "EEF"
  "a"        => ""
  "efe1<<<"  => "eEF"
  "ef^^>>"   => "FE"
  "ef1^2"    => "Ef"
  "efe1^\r"  => "FeE"
  "efevvxx"  => "E"
  "exx<>1\r" => ""
}
