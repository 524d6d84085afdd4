import ./tokens { tokenize }

expect spell(tokenize("  a  (b),\n c ")) == "a  (b), c"
