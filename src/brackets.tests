test "a word's own brackets end the search for a closing one, unless words are passed over" {
  all = pieces.split("(or C7(b9))")
  expect find_close(all, 0) is none
  expect find_close_past_words(all, 0) == all.size - 1
}

test "any other bracket or a bar line ends both searches" {
  all = pieces.split(each("(or (C7))", "(or [A])", "(or | C7)", "(or C7"))
  expect find_close(all, 0) is none and find_close_past_words(all, 0) is none
}
