// The tones that a chord can stack above its root.
import ./note { Note }

pub table Degree | number: Int | title: Str {
  root           | 1           | "root"
  second         | 2           | "2nd"
  third          | 3           | "3rd"
  fourth         | 4           | "4th"
  fifth          | 5           | "5th"
  sixth          | 6           | "6th"
  seventh        | 7           | "7th"
  ninth          | 9           | "9th"
  eleventh       | 11          | "11th"
  thirteenth     | 13          | "13th"
}

// In rising order of degree. `sharps` is the tone's distance from the major scale's note.
pub table Tone       | degree: Degree | sharps: Int | fifths: Int | title: Str {
  root               | :root          | 0           | 0           | "root"
  second             | :second        | 0           | 2           | "major 2nd"
  minor_third        | :third         | -1          | -3          | "minor 3rd"
  major_third        | :third         | 0           | 4           | "major 3rd"
  fourth             | :fourth        | 0           | -1          | "perfect 4th"
  sharp_fourth       | :fourth        | 1           | 6           | "sharp 4th"
  flat_fifth         | :fifth         | -1          | -6          | "flat 5th"
  fifth              | :fifth         | 0           | 1           | "perfect 5th"
  sharp_fifth        | :fifth         | 1           | 8           | "sharp 5th"
  flat_sixth         | :sixth         | -1          | -4          | "flat 6th"
  sixth              | :sixth         | 0           | 3           | "major 6th"
  diminished_seventh | :seventh       | -2          | -9          | "diminished 7th"
  minor_seventh      | :seventh       | -1          | -2          | "minor 7th"
  major_seventh      | :seventh       | 0           | 5           | "major 7th"
  flat_ninth         | :ninth         | -1          | -5          | "flat 9th"
  ninth              | :ninth         | 0           | 2           | "natural 9th"
  sharp_ninth        | :ninth         | 1           | 9           | "sharp 9th"
  eleventh           | :eleventh      | 0           | -1          | "natural 11th"
  sharp_eleventh     | :eleventh      | 1           | 6           | "sharp 11th"
  flat_thirteenth    | :thirteenth    | -1          | -4          | "flat 13th"
  thirteenth         | :thirteenth    | 0           | 3           | "natural 13th"
}

// How many semitones a degree of the major scale is above its root.
pub spec fn major_scale(degree: Degree) -> Int {
  match degree {
    :root => 0
    :second => 2
    :third => 4
    :fourth => 5
    :fifth => 7
    :sixth => 9
    :seventh => 11
    :ninth => 14
    :eleventh => 17
    :thirteenth => 21
  }
}

// Whether `spelled` has the letter that the tone's degree calls for, and the tone's pitch.
pub spec fn Tone.is_spelled(self, root: Note, spelled: Note) -> Bool {
  note.is_above(spelled, root, @degree.number - 1, major_scale(@degree) + @sharps)
}

pub fn Tone.above(self, root: Note) -> Note {
  claim @is_spelled(root, result)

  root.moved(@fifths)
}
