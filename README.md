# The Grinder's Round

Walk a countryside as a knife grinder for one year, in a terminal.
