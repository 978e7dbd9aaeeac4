// Resolves a major triad with these changes.
fn triad_with(named: [Tone], omitted: [Degree] = []) -> List<Tone> {
  implied = Set.of([Tone.root, Tone.major_third, Tone.fifth])
  resolve(Request { named: Set.of(named), implied, omitted: Set.of(omitted) }).tones
}

test "an implied tone gives way to a named one, or to an omission" {
  expect triad_with([]) == [:root, :major_third, :fifth]
  expect triad_with([:flat_fifth, :minor_third]) == [:root, :minor_third, :flat_fifth]
  expect triad_with([], omitted: [:third]) == [:root, :fifth]
}

test "two versions of a degree contradict each other" {
  expect triad_with([:sharp_fifth, :flat_fifth]) fails :both(:flat_fifth, :sharp_fifth)
  expect triad_with([:ninth, :sharp_ninth]) fails :both(:ninth, :sharp_ninth)
}

test "the flat and sharp 9ths may sound together" {
  expect triad_with([:sharp_ninth, :flat_ninth])
    == [:root, :major_third, :fifth, :flat_ninth, :sharp_ninth]
}

test "a tone can't be both named and left out" {
  expect triad_with([:ninth], omitted: [:ninth]) fails :left_out(:ninth)
}

test "leaving out a tone that isn't there is harmless" {
  expect triad_with([], omitted: [:eleventh]) == triad_with([])
}
