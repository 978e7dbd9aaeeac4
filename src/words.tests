fn tones(words: [Word]) -> List<Tone> { chord(words).tones }

test "no words make a major triad" { expect tones([]) == [:root, :major_third, :fifth] }

test "a 7 is minor, unless the chord is diminished or says major" {
  expect tones([:stacked(:seventh)]).last() == :minor_seventh
  expect tones([:half_diminished, :stacked(:seventh)]).last() == :minor_seventh
  expect tones([:diminished, :stacked(:seventh)]).last() == :diminished_seventh
  expect tones([:diminished, :stacked_major(:seventh)]).last() == :major_seventh
}

test "a 13th chord has an 11th only if it's minor" {
  expect not tones([:stacked(:thirteenth)]).has(:eleventh)
  expect tones([:minor, :stacked(:thirteenth)]).has(:eleventh)
}

test "a tone below the top may be altered, but the top may not" {
  expect tones([:stacked(:thirteenth), :add(:flat_ninth)])
    == [:root, :major_third, :fifth, :minor_seventh, :flat_ninth, :thirteenth]
  expect tones([:stacked(:ninth), :add(:flat_ninth)]) fails :both(:flat_ninth, :ninth)
}

test "the order of the words makes no difference" (words: List<Word>) {
  expect request(words) == request(words.reversed())
}
