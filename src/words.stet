// The words that follow a chord's root, and what they mean, whichever way they were spelled.
import ./meaning
import ./stack { Request, Stack }
import ./tone { Degree, Tone }

// How far up a chord is stacked in thirds.
pub type Height = seventh | ninth | eleventh | thirteenth

pub type Word =
  | major  // with no number, as in Cmaj
  | minor
  | diminished
  | half_diminished
  | augmented
  | altered
  | suspended              // with no number, as in C7sus
  | stacked(Height)        // C9
  | stacked_major(Height)  // Cmaj9
  | add(Tone)              // an added or altered tone, as in Cadd9 and C7b9
  | omit(Degree)

// Fails if the words contradict each other.
pub fn chord(words: [Word]) -> Stack {
  claim fails == meaning.is_contradictory(words)
  claim if succeeds {
    every tone: Tone { result.has(tone) == meaning.plays(words, tone) }
  }

  // Whatever else it says, a minor chord never sounds a major 3rd, and a suspended one sounds none.
  claim if succeeds and words.has(:minor) {
    result.has(:minor_third) and not result.has(:major_third)
  }

  claim if succeeds and words.has(:suspended) { not result.has_degree(:third) }

  // Only the symbol can take away a chord's root or 3rd, or a minor 13th chord's 11th.
  claim if succeeds { result.has(:root) or words.has(:omit(:root)) }
  claim if succeeds {
    result.has_degree(:third) or meaning.leaves_out(words, :third)
  }

  claim if succeeds and words.has(:minor) and meaning.reaches(words, :thirteenth) {
    result.has_degree(:eleventh) or words.has(:omit(:eleventh))
  }

  stack.resolve(request(words))
}

fn request(words: [Word]) -> Request {
  claim every tone: Tone {
    result.named.has(tone) == meaning.any_names(words, tone, words)
  }

  claim every tone: Tone {
    result.implied.has(tone) == meaning.any_implies(words, tone, words)
  }

  claim every degree: Degree {
    result.omitted.has(degree) == meaning.leaves_out(words, degree)
  }

  var asked = Request { implied: Set.of([Tone.root, Tone.major_third, Tone.fifth]) }
  for at, word in words {
    invariant every tone: Tone {
      asked.named.has(tone) == meaning.any_names(words[..at], tone, words)
    }

    invariant every tone: Tone {
      asked.implied.has(tone) == meaning.any_implies(words[..at], tone, words)
    }

    prove every other: Word {
      words[..at + 1].has(other) == (words[..at].has(other) or other == word)
    }

    match word {
      :major => asked.named.add(:major_third)
      :minor => asked.named.add(:minor_third)
      :diminished => asked.named.extend([:minor_third, :flat_fifth])
      :half_diminished => asked.named.extend([:minor_third, :flat_fifth, :minor_seventh])
      :augmented => asked.named.add(:sharp_fifth)
      :altered => {
        asked.named.extend([
          :minor_seventh,
          :flat_ninth,
          :sharp_ninth,
          :sharp_eleventh,
          :flat_thirteenth,
        ])
        asked.implied.retain(tone => tone != :fifth)
      }
      :suspended => {
        if not words.has(:add(:sharp_fourth)) { asked.named.add(:fourth) }
        asked.omitted.add(:third)
      }
      :stacked(height) => stack_up(edit asked, height, plain_seventh(words), is_minor(words))
      :stacked_major(height) => {
        stack_up(edit asked, height, :major_seventh, is_minor(words))
        asked.named.add(:major_seventh)
      }
      :add(tone) => asked.named.add(tone)
      :omit(degree) => asked.omitted.add(degree)
    }
  }

  asked
}

// The 7th that a bare number stands for. It's major in Cmaj(7).
fn plain_seventh(words: [Word]) -> Tone {
  if words.has(:major) { return :major_seventh }
  if words.has(:diminished) { :diminished_seventh } else { :minor_seventh }
}

fn is_minor(words: [Word]) -> Bool {
  words.any(word => word is :minor | :diminished | :half_diminished)
}

// Names the top tone, and implies those below it.
fn stack_up(edit asked: Request, height: Height, seventh: Tone, has_minor_third: Bool) {
  match height {
    :seventh => asked.named.add(seventh)
    :ninth => {
      asked.implied.add(seventh)
      asked.named.add(:ninth)
    }
    :eleventh => {
      asked.implied.extend([seventh, :ninth])
      asked.named.add(:eleventh)
    }
    :thirteenth => {
      asked.implied.extend([seventh, :ninth])

      // Players leave the 11th out of other 13th chords, where it would grate on a major 3rd.
      if has_minor_third { asked.implied.add(:eleventh) }
      asked.named.add(:thirteenth)
    }
  }
}
