// These tests run the real main on a simulated machine.
import server/scenarios { CommandResult, run_command, write_file }

fn with_tool(scene: fn()) {
  scenarios.run(main, autostart: false, files: [("tune", "| Bb7#9 | F-7 | C6/9 |\n")], scene)
}

test "spell lists each symbol's notes" with scenarios {
  stdout = """
    Bb7#9  Bb7#9  Bb D F Ab C#
    F-7    Fm7    F Ab C Eb
    C6/9   C6/9   C E G A D
    D/F#   D/F#   D F# A over F#

    """
  with_tool(() => {
    expect run_command("spell 'Bb7#9' F-7 C6/9 'D/F#'") == CommandResult { stdout }
    expect run_command("spell Cmaj7 --style jazz").stdout == "Cmaj7  CΔ7  C E G B\n"
  })
}

test "spell marks what it can't spell, and says why" with scenarios {
  stdout = """
    C9b9  C9b9<!>  contradictory: it asks for both the flat 9th and the natural 9th
    H7    H7<?>    unreadable, so left as it was
    C     C        C E G

    """
  with_tool(() => {
    expect run_command("spell C9b9 H7 C") == CommandResult { exit_code: 1, stdout }
  })
}

test "spell transposes what it can read, and marks the rest" with scenarios {
  stdout = """
    Bb7#9  G7#9     G B D F A#
    F-7    Dm7      D F A C
    C6/9   A6/9     A C# E F# B
    D/F#   B/D#     B D# F# over D#
    C9b9   A9b9<!>  contradictory: it asks for both the flat 9th and the natural 9th
    H7     H7<?>    unreadable, so left as it was

    """
  with_tool(() => {
    expect run_command("spell --to Eb 'Bb7#9' F-7 C6/9 'D/F#' C9b9 H7")
      == CommandResult { exit_code: 1, stdout }
  })
}

test "spell transposes for a horn" with scenarios {
  with_tool(() => {
    expect run_command("spell --to Bb F-7").stdout == "F-7  Gm7  G Bb D F\n"
    expect run_command("--from eb spell G7/B").stdout == "G7/B  Bb7/D  Bb D F Ab over D\n"
  })
}

test "a chord is respelled only on request" with scenarios {
  with_tool(() => {
    expect run_command("spell -t Eb 'F#7'").stdout == "F#7  D#7  D# F## A# C#\n"
    expect run_command("spell -t Eb 'F#7' --respell").stdout == "F#7  Eb7  Eb G Bb Db\n"
  })
}

// The notes of E#maj7 between each pair of horns, exactly and then respelled, worked out by hand.
const moves: List<(Text, Text, Text, Text)> = [
  ("C", "C", "E# G## B# D##", "F A C E"),
  ("C", "Bb", "F## A## C## E##", "G B D F#"),
  ("C", "Eb", "C## E## G## B##", "D F# A C#"),
  ("Bb", "C", "D# F## A# C##", "Eb G Bb D"),
  ("Bb", "Bb", "E# G## B# D##", "F A C E"),
  ("Bb", "Eb", "B# D## F## A##", "C E G B"),
  ("Eb", "C", "G# B# D# F##", "Ab C Eb G"),
  ("Eb", "Bb", "A# C## E# G##", "Bb D F A"),
  ("Eb", "Eb", "E# G## B# D##", "F A C E"),
]

test "every command follows every combination of options" with scenarios {
  (from, to, exact, easier) = each(moves)
  (style, major) = each(("standard", "maj"), ("jazz", "Δ"))
  (respell, notes) = each(("", exact), ("--respell", easier))
  [root, third, _, _] = notes.words().list() else panic("a row has four notes")
  options = "--from {from} --to {to} --style {style} {respell}"
  given = "E#M7/G##"
  name = "{root}{major}7/{third}"
  listed = CommandResult { stdout: "{given}  {name}  {notes} over {third}\n" }
  with_tool(() => {
    expect run_command("spell '{given}' {options}") == listed
    expect run_command("notes {options}", input: given) == listed
    expect run_command("chart {options}", input: given) == CommandResult { stdout: name }

    // A contradictory chord has no notes to count, so on a black key it keeps its exact root.
    kept_root = if root.ends_with("b") { exact.cut(' ').0 } else { root }
    marked = run_command("chart {options}", input: "E#-9b9/G## H7")
    expect marked.stdout == "{kept_root}-9b9/{third}<!> H7<?>" and marked.exit_code == 1
  })
}

test "each option has a short name" with scenarios {
  with_tool(() => {
    expect run_command("chart -f Eb -t Bb -s jazz -r", input: "E#M7").stdout == "BbΔ7"
    expect run_command("chart -k F", input: "Key: E").stdout == "Key: F"
  })
}

test "chart rewrites a file or standard input" with scenarios {
  with_tool(() => {
    expect run_command("chart tune --to Eb") == CommandResult { stdout: "| G7#9 | Dm7 | A6/9 |\n" }
    expect run_command("chart -s jazz", input: "\u{feff}Cm7b5") == CommandResult { stdout: "Cø7" }
    expect run_command("chart -", input: "CM7") == CommandResult { stdout: "Cmaj7" }
  })
}

test "chart keeps line endings, tabs and blank lines" with scenarios {
  with_tool(() => {
    expect run_command("chart --to Bb", input: "\r\n\t# Très vif\r\n\r\n| F\t| N.C. | \r\n\n")
      == CommandResult { stdout: "\r\n\t# Très vif\r\n\r\n| G\t| N.C. | \r\n\n" }
  })
}

test "bar lines still line up in a file whose lines end in CR LF" with scenarios {
  with_tool(() => {
    write_file("tune.txt", "|: Bb7 | E7 A7 | F  :|\r\n|  F-7 | %     | Eb  |\r\n")
    expect run_command("chart tune.txt --to Bb")
      == CommandResult { stdout: "|: C7  | F#7 B7 | G  :|\r\n|  Gm7 | %      | F   |\r\n" }
  })
}

test "a line with no bar line is prose or music, by most of its words" with scenarios {
  input = "A Closer Walk\nBb vamp until cue\nF vamp\nBb-Eb-F\nJust a closer walk with thee\n"
  stdout = "A Closer Walk\nBb vamp until cue\nG vamp<?>\nBb-Eb-F<?>\nJust a closer walk with thee\n"
  with_tool(() => {
    ran = run_command("chart --to Bb", input: input)
    expect ran.stdout == stdout and ran.exit_code == 1 and ran.stderr.contains("line 2")
  })
}

test "charts that were joined into a set list are read as they are alone" with scenarios {
  with_tool(() => {
    expect run_command("chart --to Bb", input: "\u{feff}Title: A Tune\n| Bb |\n".repeat(2))
      == CommandResult { stdout: "Title: A Tune\n| C |\n".repeat(2) }
  })
}

test "notes lists a chart's chords for a horn" with scenarios {
  stdout = """
    Bb7#9  C7#9  C E G Bb D#
    F-7    Gm7   G Bb D F
    C6/9   D6/9  D F# A B E

    """
  with_tool(() => {
    expect run_command("notes tune --to Bb") == CommandResult { stdout }
  })
}

test "a chart with a mark is still printed whole, and exits with 1" with scenarios {
  with_tool(() => {
    expect run_command("chart --to Bb", input: "C H7 F\n") == CommandResult {
      exit_code: 1,
      stdout: "D H7<?> G\n",
      stderr: "chords: line 1: \"H7\" is unreadable, so left as it was\n",
    }
  })
}

test "a chord in square brackets or a label is marked, and notes only warns of it" with scenarios {
  input = "[A]\n| C7 [F7] | G7 |\nC7: | F7 |\n[Bb7]Oh when the [F]saints\n"
  reason = "is left as it was, since it could be a chord or the name of a section"
  stderr = """
    chords: line 2: "F7" {reason}
    chords: line 3: "C7" {reason}
    chords: line 4: "Bb7" {reason}
    chords: line 4: "F" {reason}

    """
  with_tool(() => {
    expect run_command("chart --to Bb", input: input) == CommandResult {
      exit_code: 1,
      stdout: "[A]\n| D7 [F7<?>] | A7 |\nC7<?>: | G7 |\n[Bb7<?>]Oh when the [F<?>]saints\n",
      stderr,
    }

    expect run_command("notes --to Bb", input: input)
      == CommandResult { stdout: "C7  D7  D F# A C\nG7  A7  A C# E G\nF7  G7  G B D F\n", stderr }
  })
}

test "section names in a form or after a jump aren't transposed" with scenarios {
  head = "Composer: A Smith\nArranger: B Jones\nForm: Intro A A2 B A Tag\n[Go to B]\n"
  input = "{head}A: | F | C7 | D.S. to A\n\n| G7 | D.C. to Intro\n"
  with_tool(() => {
    expect run_command("chart --to Bb", input: input)
      == CommandResult { stdout: "{head}A: | G | D7 | D.S. to A\n\n| A7 | D.C. to Intro\n" }

    listed = run_command("notes --to Bb", input: "Key of F\nForm: A B\n| C7 [F7] | D.S. to A\n")
    expect listed.stdout == "C7  D7  D F# A C\n" and listed.exit_code == 0
    expect listed.stderr.contains("F7")
  })
}

test "a jump keeps its section past a word or a cue, and a lone Go is a chord" with scenarios {
  input = """
    Go to Coda
    | F7 | Go to A

    | Bb7 | D.S. to section A | Go |

    | F7 (D.C. to the B) C7 | D.S. (no repeat) to A

    | D.S. to A F | C |

    """
  stdout = """
    Go to Coda
    | G7 | Go to A

    | C7 | D.S. to section A | Adim |

    | G7 (D.C. to the B) D7 | D.S. (no repeat) to A

    | D.S. to A F<?> | D |

    """
  reason = "is left as it was, since it could be a chord or the name of a section"
  with_tool(() => {
    expect run_command("chart --to Bb", input: input)
      == CommandResult { exit_code: 1, stdout, stderr: "chords: line 8: \"F\" {reason}\n" }
  })
}

test "a jump runs from its own to, and ends with the brackets that hold that" with scenarios {
  input = """
    | D.S. (on to Coda) F |
    D.S. to A, D.C. to B
    | C7 D.S. (up to speed) to B2 |
    D.S. to (key: F) A

    """
  stdout = """
    | D.S. (on to Coda) D |
    D.S. to A, D.C. to B
    | A7 D.S. (up to speed) to B2 |
    D.S. to (key: D) A

    """
  with_tool(() => {
    expect run_command("chart --to Eb", input: input) == CommandResult { stdout }
  })
}

test "a chord in a form or after a jump keeps its one mark on the way back" with scenarios {
  head = "Form: Bb<?> blues\n[Vamp on Gm7<?>]\n"
  input = "{head}Form: | Am7 | D7 | D.S. to Eb<?>\n"
  with_tool(() => {
    back = run_command("chart --from Bb --to C --style jazz", input: input)
    expect back.stdout == "{head}Form: | G-7 | C7 | D.S. to Eb<?>\n" and back.exit_code == 1
    expect back.stderr.contains("Gm7")
  })
}

test "chart copies a cue, and notes gives it no rows" with scenarios {
  input = "| F7 (break) | (stop time, 2 bars) Bb-7 |(horns out) C7 |\n"
  with_tool(() => {
    expect run_command("chart --to Bb", input: input)
      == CommandResult { stdout: "| G7 (break) | (stop time, 2 bars) Cm7 |(horns out) D7 |\n" }
    expect run_command("notes --to Eb", input: "| F7 (break) | (tuba only) Bb |\n")
      == CommandResult { stdout: "F7  D7  D F# A C\nBb  G   G B D\n" }
  })
}

test "cues may stand outside the bars, which still line up in a new key" with scenarios {
  input = """
    Key: F
    (drums only) | N.C. |

    |: F (break) | Bb7 |
    |  C7        | F7  | (3 times)

    """
  stdout = """
    Key: Bb
    (drums only) | N.C. |

    |: Bb (break) | Eb7 |
    |  F7         | Bb7 | (3 times)

    """
  with_tool(() => {
    expect run_command("chart --key Ab --to Bb", input: input) == CommandResult { stdout }
  })
}

test "a cue loses the marks of an earlier run" with scenarios {
  input = "| G7 (break<?>) | C (2nd<?> time<?> only<?>) |\n"
  with_tool(() => {
    expect run_command("chart --from Bb", input: input)
      == CommandResult { stdout: "| F7 (break) | Bb (2nd time only) |\n" }
  })
}

test "a chord in a cue is marked, and notes only warns of it" with scenarios {
  input = "| C7 (or F7) | (1. Gm7 C7) | F (go to A) Bb | (last time Bb6<?>) (break) |\n"
  stdout = "| D7 (or F7<?>) | (1. Gm7<?> C7<?>) | G (go to A) C | (last time Bb6<?>) (break) |\n"
  with_tool(() => {
    ran = run_command("chart --to Bb", input: input)
    expect ran.stdout == stdout and ran.exit_code == 1 and ran.stderr.contains("Gm7")

    listed = run_command("notes", input: "| C7 (or F7) |")
    expect listed.stdout == "C7  C7  C E G Bb\n" and listed.exit_code == 0
    expect listed.stderr.contains("F7")
  })
}

test "brackets that would change the chord or the key before them are marked" with scenarios {
  with_tool(() => {
    expect run_command("notes", input: "| C7 (b9) |") == CommandResult {
      exit_code: 1,
      stdout: "C7  C7     C E G Bb\nb9  b9<?>  unreadable, so left as it was\n",
    }

    ran = run_command("chart --to Bb", input: "Key: E (flat) | Eb |")
    expect ran.stdout == "Key: F# (flat<?>) | F |" and ran.exit_code == 1
  })
}

test "a key's line may say major, but a chord's (minor) there is marked" with scenarios {
  with_tool(() => {
    ran = run_command("chart --to Bb", input: "Key: C major | A (minor) | G7 (2nd time only) |\n")
    expect ran.stdout == "Key: D major | B (minor<?>) | A7 (2nd time only) |\n"
    expect ran.exit_code == 1 and ran.stderr.contains("minor")
  })
}

test "a chord is held back and marked if rewriting it would make a cue" with scenarios {
  input = "| (1. Gm7 C7(b9)) | (2. C7(b9, #11)) | (Gm7 C7(b9)) |\n"
  with_tool(() => {
    ran = run_command("chart --to Bb", input: input)
    expect ran.stdout == "| (1. Am7 C7(b9)<?>) | (2. D7(b9,#11)) | (Am7 D7b9) |\n"
    expect ran.exit_code == 1 and ran.stderr.contains("C7(b9)")
  })
}

test "other round brackets hold chords" with scenarios {
  (input, stdout, word) = each(
    (
      "| (F7) | (Gm7 C7) | F (Break) | F7(break) | C (hold | it) | H7 (softly) |\n",
      "| (G7) | (Am7 D7) | G (Break<?>) | F7(break)<?> | D (hold<?> | it<?>) | H7<?> (softly) |\n",
      "Break",
    ),
    ("F7 (break)\n(drums only)\n", "G7 (break<?>)\n(drums only)\n", "break"),
  )

  with_tool(() => {
    ran = run_command("chart --to Bb", input: input)
    expect ran.stdout == stdout and ran.exit_code == 1 and ran.stderr.contains(word)
  })
}

test "the key is transposed wherever a line names it" with scenarios {
  kept = "Key of my heart\nTitle: Second Line  Key: F\n"
  input = "Key of Bb\nTempo: 120  Key: G minor\nKey:Eb\nForm: A B  KEY: F\n{kept}"
  stdout = "Key of G\nTempo: 120  Key: E minor\nKey:C\nForm: A B  KEY: D\n{kept}"
  with_tool(() => {
    expect run_command("chart --to Eb", input: input) == CommandResult { stdout }
  })
}

test "Gx4 may be a repeat, so it's marked" with scenarios {
  with_tool(() => {
    ran = run_command("chart --to Bb", input: "| Gx4 | Fx7 | F##7 | Fxm7 | G x4 |\n")
    expect ran.stdout == "| Gx4<?> | Fx7<?> | G##7 | G##m7 | A x4 |\n"
    expect ran.exit_code == 1 and ran.stderr.contains("Gx4")
  })
}

test "a chord with a count or a word joined on is marked as a whole" with scenarios {
  input = """
    Co-writer: Sam
    4xF7 2xBb7
    [F7x2] [F7-vamp] [Bb/riff] [Ax2] [A-section]
    | F#x4 | F7 x4 | Fxm7 |

    """
  stdout = """
    Co-writer: Sam
    4xF7<?> 2xBb7<?>
    [F7x2<?>] [F7-vamp<?>] [Bb/riff<?>] [Ax2] [A-section]
    | F#x4<?> | G7 x4 | G##m7 |

    """
  with_tool(() => {
    ran = run_command("chart --to Bb", input: input)
    expect ran.stdout == stdout and ran.exit_code == 1 and ran.stderr.contains("4xF7")
  })
}

test "Cm7dim may be half-diminished, so it's marked" with scenarios {
  with_tool(() => {
    ran = run_command("chart --to Bb", input: "| Cm7dim | C-7° | Cm9dim | Cdim7 | Cm7b5 |\n")
    expect ran.stdout == "| Cm7dim<?> | C-7°<?> | Cm9dim<?> | Ddim7 | Dm7b5 |\n"
    expect ran.exit_code == 1 and ran.stderr.contains("Cm7dim")
  })
}

test "a new key moves every chord and key, above the first key too" with scenarios {
  input = """
    Title: Blues in E
    Intro: | B7 |
    Key: E
    [A]
    | E/G# | A#o7 | Bb7 | C#-7 F#7 | D.S. to letter A
    Key of G
    |: G6/9 D7/F# :|

    """
  stdout = """
    Title: Blues in E
    Intro: | C7 |
    Key: F
    [A]
    | F/A | Bdim7 | Cb7 | Dm7 G7 | D.S. to letter A
    Key of Ab
    |: Ab6/9 Eb7/G :|

    """
  with_tool(() => {
    expect run_command("chart --key F", input: input) == CommandResult { stdout }
    expect run_command("notes --key F --to Bb", input: "Key: E\n| B7/D# |")
      == CommandResult { stdout: "B7/D#  D7/F#  D F# A C over F#\n" }
  })
}

test "a new key is at concert pitch, and leaves marks and styles to their rules" with scenarios {
  input = "Key: A minor\n| Am7 | Bm7b5 E7b9 | D9b9 | H7 [F7] |\n"
  with_tool(() => {
    ran = run_command("chart --from Bb --to Eb --key Fm --style jazz", input: input)
    expect ran.stdout == "Key: D minor\n| D-7 | Eø7 A7b9 | G9b9<!> | H7<?> [F7<?>] |\n"
    expect ran.exit_code == 1 and ran.stderr.contains("H7")
  })
}

test "the old key is never guessed" with scenarios {
  command = each("chart", "notes")
  (new_key, input, reason) = each(
    ("Bb", "| F7 | Bb7 | C7 |\n", "the chart names no key, so add a line such as \"Key: Bb\""),
    ("G", "Key: Cm\n| Cm | G7 |\n", "the chart's key, Cm, is minor, but G is major"),
    ("Gm", "| H7 |\nKey: C\n", "the chart's key, C, is major, but Gm is minor"),
    ("F", "Key: E flat\n| Eb | Bb7 |\nKey: F\n| F |\n", "the key \"E\" on line 1 is in doubt"),
    ("F", "Key: E (flat) | Eb |\n", "the key \"E\" on line 1 is in doubt"),
    (
      "F",
      "\nKey: Bb blues\n",
      "the heading on line 2 is unclear, so put just the key there, as in \"Key: Bb\"",
    ),
    ("F", "Key: (e flat) | Eb |\nKey: G\n", "the key \"e\" on line 1 is in doubt"),
  )

  with_tool(() => {
    expect run_command("{command} --key {new_key}", input: input)
      == CommandResult { exit_code: 2, stderr: "chords: can't change the key: {reason}\n" }
  })
}

test "--key refuses a heading that it only partly understands, and names its line" with scenarios {
  (command, input, place) = each(
    ("chart --key F", "Key: B b (medium swing)\n| Bb | F7 |\n", "line 1"),
    ("notes --key F", "Title: Second Line\nKey of Bb.\n| Bb | F7 |\nKey of Eb\n| Eb |\n", "line 2"),
    ("chart --from Bb --key F", "Original key: D\nKey: C\n| C | G7 |\n", "line 1"),
    ("chart --from Bb --key F", "Concert key: Bb\n| C | G7 |\n", "line 1"),
    ("chart --key Gm", "Title: Slow Drag\nKey: minor A\n| Am | E7 |\n", "line 2"),
  )

  with_tool(() => {
    ran = run_command(command, input: input)
    expect ran.exit_code == 2 and ran.stdout == "" and ran.stderr.contains(place)
  })
}

test "--key takes a heading among other fields, and looks at no later one" with scenarios {
  top = "# Key: ask the singer\nTitle: The Key of Life\nMedium swing  "
  input = "{top}Key: D minor  4/4  Tempo: 120\n| Dm | A7 |\nKey: F (shout)\n| F |\n"
  stdout = "{top}Key: A minor  4/4  Tempo: 120\n| Am | E7 |\nKey: C (shout)\n| C |\n"
  with_tool(() => {
    expect run_command("chart --key Gm --to Bb", input: input) == CommandResult { stdout }
  })
}

test "Low-key: is no heading" with scenarios {
  with_tool(() => {
    expect run_command("chart --key F", input: "Low-key: slow and easy\nKey: Eb\n| Eb | Ab7 |\n")
      == CommandResult { stdout: "Low-key: slow and easy\nKey: F\n| F | Bb7 |\n" }
  })
}

test "concert is marked just before a key's label, as it is after the key" with scenarios {
  with_tool(() => {
    ran = run_command("chart --to Bb", input: "Concert key: Bb\n")
    expect ran.stdout == "Concert<?> key: C\n" and ran.exit_code == 1
  })
}

test "a malformed key, or a key with spell, is a wrong command line" with scenarios {
  command = each("chart --key H", "notes --key Bbb", "chart --key", "spell C --key F")
  with_tool(() => {
    ran = run_command(command, input: "Key: C")
    expect ran.exit_code == 2 and ran.stdout == "" and ran.stderr.contains("--key")
  })
}

test "chords are respelled by the key before them" with scenarios {
  input = """
    Intro: | E |
    Key: B
    | B | E/G# | C#m7b5 | A#dim7 | F#7 |
    Key: Ab
    |: Ab E7 Eb7 | Bdim7 :|
    Key: D
    | D F#7 Bm7 Ab7 G7 |

    """
  stdout = """
    Intro: | F# |
    Key: Db
    | Db | Gb/Bb | Ebm7b5 | Cdim7 | Ab7 |
    Key: Bb
    |: Bb Gb7 F7 | C#dim7 :|
    Key: E
    | E G#7 C#m7 Bb7 A7 |

    """
  with_tool(() => {
    expect run_command("chart --to Bb --respell", input: input) == CommandResult { stdout }
  })
}

test "a key that a word makes minor is named as minor, and its chords follow it" with scenarios {
  input = "Key: B (minor)\n| Bm | Em F#7 |\nKey: F# minor.\n| F#m7 C#7b9 |\n"
  stdout = "Key: C# (minor)\n| C#m | F#m G#7 |\nKey: G# minor.\n| G#m7 D#7b9 |\n"
  with_tool(() => {
    expect run_command("chart --to Bb --respell", input: input) == CommandResult { stdout }
  })
}

test "the marks on cues and headings leave keys and chords to be respelled" with scenarios {
  input = """
    Key: Bb (concert) | Bb |

    | C7 (b9) | Cm (maj7) | F (2 bars) | % (4) |

    Key: B (minor) | Bm |
    Concert key: F
    Key: B M
    | B | E |

    """
  stdout = """
    Key: C (concert<?>) | C |

    | D7 (b9<?>) | Dm (maj7<?>) | G (2 bars) | % (4) |

    Key: C# (minor) | C#m |
    Concert<?> key: G
    Key: Db M
    | Db | Gb |

    """
  with_tool(() => {
    ran = run_command("chart --to Bb --respell", input: input)
    expect ran.stdout == stdout and ran.exit_code == 1 and ran.stderr.contains("maj7")
  })
}

test "a new key is respelled for the horn, and its chords follow it" with scenarios {
  input = "Key: Bb\n| Bb7 | Eb7 Eo7 | Bb/F G7 | Cm7 F7 |\n"
  with_tool(() => {
    expect run_command("chart --key E --to Eb --respell", input: input)
      == CommandResult { stdout: "Key: Db\n| Db7 | Gb7 Gdim7 | Db/Ab Bb7 | Ebm7 Ab7 |\n" }
  })
}

test "notes gives a symbol a row for each name that it gets" with scenarios {
  input = "Key: F\n| F | Bb7 | Ab7 |\nKey: C#m\n| Ab7 | Bb7 | Ab7 |\n"
  stdout = """
    F    Eb   Eb G Bb
    Bb7  Ab7  Ab C Eb Gb
    Ab7  Gb7  Gb Bb Db Fb
    Ab7  F#7  F# A# C# E
    Bb7  G#7  G# B# D# F#

    """
  with_tool(() => {
    expect run_command("notes --key Eb --respell", input: input) == CommandResult { stdout }
  })
}

test "a chart that can't be read exits with 2" with scenarios {
  with_tool(() => {
    expect run_command("chart lost")
      == CommandResult { exit_code: 2, stderr: "chords: \"lost\": no such file or folder\n" }
    expect run_command("chart", input: [0xff])
      == CommandResult { exit_code: 2, stderr: "chords: the chart isn't UTF-8 text\n" }
  })
}

test "a wrong command line exits with 2" with scenarios {
  with_tool(() => {
    expect run_command(each("", "spell", "spell C --style baroque", "spell C --to F")).exit_code
      == 2
  })
}
