import ./samples { for_many_songs, in_key, without_padding }

fn key_of(text: Str) -> Key { Key.read(text) else panic("{text} isn't a key") }

fn change(from: Str, to: Str) -> KeyChange {
  KeyChange { from: key_of(from).tonic, to: key_of(to).tonic }
}

test "a chord and its bass move by the interval between the keys, in letter and in pitch" {
  (given, moved) = each(("A#dim7", "Bdim7"), ("Bb7", "Cb7"), ("E/G#", "F/A"), ("Gb9b9", "Abb9b9"))
  expect symbol.parse(given).map(chord => change("E", "F").apply(chord).name(:standard)) == moved
}

test "the old key is that of the chart's first heading" {
  chart = "# Key: A\nTitle: Blues in B\n[D]\n| G |\nKey of E  Key: G\nKey: H\nKey: Am"
  expect find(chart, :c, key_of("F")) == change("E", "F")
}

test "the old key is read for the horn that the chart was written for" {
  (from, concert) = each((Horn.c, "A"), (Horn.b_flat, "G"), (Horn.e_flat, "C"))
  expect find("Key: A minor", from, key_of("Fm")) == change(concert, "F")
}

test "a chart that names no key is refused" {
  expect find(each("", "| F7 | Bb7 | C7 |", "# Key: F"), :c, key_of("F")) fails :no_key
  chart = each("Key:", "Key of my heart", "Title: Blues  Key: F", "[Key: D]")
  expect find(chart, :c, key_of("F")) fails :unclear(1)
}

test "a later key doesn't stand in for a first that's in doubt" {
  expect find("\nKey: E flat\nKey: F", :c, key_of("F")) fails :in_doubt(2, "E")
  expect find("Key: H<?>  Key: F", :c, key_of("F")) fails :in_doubt(1, "H")
}

test "a major tune can't be made minor, or a minor one major" {
  expect find("Key: C\nKey: Cm", :c, key_of("Gm")) fails :other_mode(_, _)
  expect find(each("Key: Cm", "Key: C minor"), :c, key_of("G")) fails :other_mode(_, _)
}

// The parts of a heading, each with whether it leaves the old key sure.
const labels: List<(Text, Bool)> = [
  ("Key: ", true),
  (" KEY of ", true),
  ("key:", true),
  ("Key<?>: ", true),
  ("Key: 4/4 ", true),
  ("Medium swing  Key: ", true),
  ("Medium swing\tKey: ", true),
  ("Tempo: 120 Key: ", true),
  ("Low-key: slow, Key: ", true),
  ("Key ", false),
  ("Key - ", false),
  ("Key=", false),
  ("Key of my heart  Key: ", false),
  ("Key: minor ", false),
  ("Key: [concert] ", false),
  ("Key:\n", false),
  ("Keys: ", false),
  ("Slow  KEYS: ", false),
  ("Original key: ", false),
  ("Café\u{a0}key: ", false),
  ("Concert<?> key: ", false),
  ("Concert  key: ", false),
  ("Title: Blues  Key: ", false),
  ("[Key: ] ", false),
  ("**Key:** ", false),
  ("\{key: ", false),
  ("| % | Key<?>: ", false),
]

const modes: List<(Text, Bool)> = [
  ("", false),
  (" Major", false),
  (" maj.", false),
  (" (M)", false),
  ("m", true),
  (" minor", true),
  (" (min.)", true),
  (" m<?>", true),
]

const endings: List<(Text, Bool)> = [
  ("", true),
  (", 4/4 ♩=120", true),
  ("  Tempo: slow, in 2", true),
  (" Lead-in:", true),
  (" | B flat |", true),
  (" :| minor", true),
  (" b (medium swing)", false),
  (" b  Tempo: 120", false),
  (" b: slow and easy", false),
  (" #m", false),
  (" [♭]", false),
  (" 𝄫", false),
  ("-flat", false),
  (" blues", false),
  (" [minor]", false),
  (" [concert]", false),
  (" (slow) | % |", false),
  (", minor", false),
  (", minor: slow and easy", false),
  (" harmonic minor", false),
  (" / G", false),
  (" maj7", false),
  (" Time signature: 4/4", false),
  (" à", false),
]

test "the first heading gives the old key if all of it is understood, and is refused otherwise" {
  (label, is_label_sure) = each(labels)
  for (mode, is_minor) in modes {
    for (ending, is_ending_sure) in endings {
      (root, m) = if is_minor { ("Eb", "m") } else { ("B", "") }
      heading = label + root + mode + ending
      chart = "# Key: A{m}\nMonkey: A{m}  Keyboard: the Key of D\n{heading}\nKey: G{m}"

      // Among bar lines, only a label or a "Key of" that starts the line names a key.
      starts_line = label.trim_start().lower_ascii().starts_with("key") and label.ends_with(" ")
      if is_label_sure and is_ending_sure and (starts_line or not ending.has('|')) {
        expect (heading, find(chart, :c, key_of("F{m}"))) == (heading, change(root, "F"))
      } else {
        expect (heading, refusal(chart, key_of("F{m}")).contains("line 3")) == (heading, true)
      }
    }
  }
}

fn refusal(chart: Str, new_key: Key) -> Text {
  _ = find(chart, :c, new_key) catch reason { return "{reason}" }
  "it wasn't refused"
}

test "a generated chart that's moved up a tone reads as the trumpet's part did" {
  for_many_songs(song => {
    report = in_key("Key: Ab\n{song.concert}", Key { tonic: Note(:b, -1) })
    expect without_padding(report.output) == without_padding("Key: Bb\n{song.trumpet}")
    expect report.has_marks == song.has_marks
  })
}

test "a generated chart is moved from its own key, unless it has a heading that's unclear" {
  for_many_songs(song => {
    up_a_tone = Key { tonic: Note(:b, -1), is_minor: song.is_minor else false }
    change = find("{song.concert}\nKey: Ab", :c, up_a_tone) catch :unclear(line_number) {
      expect song.concert.lines()[line_number - 1].lower_ascii().contains("key")
      return
    }

    expect change == KeyChange { from: Note(:a, -1), to: up_a_tone.tonic }
  })
}
