// The screens around the game: the help, the question about quitting, and the ending.
import ./helpers/screens { screen_after }

test "help and the question about quitting go back to where he was" {
  expect screen_after("e2?").contains("Late costs")
    and screen_after("e2q").contains("Give up the round?")
  expect screen_after("e2" + each("?\r", "qn", "q\r")) == screen_after("e2")
}

test "the map's line of keys and the help have u, and aren't cut short" {
  expect screen_after("").lines()[23].trim()
    == "←↑↓→ a-p walk Space next stop s skip r rest u undo Tab notebook ? help q quit"
  expect screen_after("\t").lines()[23].trim().ends_with("Tab page  Esc close")

  help = screen_after("?")
  expect help.contains("u takes back just your last walk or rest, until you do a job.")
  expect help.contains("An arrow follows a way") and help.contains("will show you at ♥♥♥.")
}

test "the year ends with a verdict, and the notebook can still be read" {
  year = "e2\r" + "r".repeat(365)
  expect not screen_after("r".repeat(364)).contains("Rook's country")
  expect screen_after(year + "e").contains("Rook's country")
  expect screen_after(year).contains("0 kept, 1 broken, 0 open")
  expect screen_after(year + "\t\t\t").contains("Mon 10 May 1830    lost to Rook")
}

test "a year that isn't saved has no record at its ending" {
  ending = screen_after("r".repeat(365))
  expect ending.contains("number 1") and not ending.contains("Finished")
}
