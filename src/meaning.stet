// What a symbol's words mean, stated for each tone in turn, for `words.chord` to be proved against.
//
// The code goes word by word. Keep the two apart, or one slip would change both.
import ./tone { Degree, Tone }
import ./words { Height, Word }

// Whether the chord sounds this tone.
pub spec fn plays(words: [Word], tone: Tone) -> Bool {
  asks_for(words, tone)
    or (takes_for_granted(words, tone)
      and not leaves_out(words, tone.degree)
      and not any other: Tone { other.degree == tone.degree and asks_for(words, other) })
}

// The words ask for two versions of a degree, other than b9 with #9, or for one that they omit.
pub spec fn is_contradictory(words: [Word]) -> Bool {
  (any tone: Tone { asks_for(words, tone) and leaves_out(words, tone.degree) }) or any low: Tone {
    any high: Tone {
      plays(words, low)
        and plays(words, high)
        and low.degree == high.degree
        and low.sharps < high.sharps
        and (low, high) is not (:flat_ninth, :sharp_ninth)
    }
  }
}

spec fn asks_for(words: [Word], tone: Tone) -> Bool { any_names(words, tone, among: words) }

spec fn takes_for_granted(words: [Word], tone: Tone) -> Bool {
  any_implies(words, tone, among: words)
}

// Whether any of `said` names the tone. What a word means can depend on those that it's `among`.
pub spec fn any_names(said: [Word], tone: Tone, among: [Word]) -> Bool {
  said.has(:add(tone))
    or (said.has(:stacked(:seventh)) and tone == bare_seventh(among))
    or match tone {
      :minor_third => is_minor(said)
      :major_third => said.has(:major)
      :fourth => said.has(:suspended) and not among.has(:add(:sharp_fourth))
      :flat_fifth => said.has(:diminished) or said.has(:half_diminished)
      :sharp_fifth => said.has(:augmented)
      :minor_seventh => said.has(:half_diminished) or said.has(:altered)
      :major_seventh => said.has(:stacked_major(:seventh))
        or said.has(:stacked_major(:ninth))
        or said.has(:stacked_major(:eleventh))
        or said.has(:stacked_major(:thirteenth))
      :ninth => reaches(said, :ninth)
      :eleventh => reaches(said, :eleventh)
      :thirteenth => reaches(said, :thirteenth)
      :flat_ninth | :sharp_ninth | :sharp_eleventh | :flat_thirteenth => said.has(:altered)
      else => false
    }
}

// An implied tone is played unless the words say something else about its degree.
pub spec fn any_implies(said: [Word], tone: Tone, among: [Word]) -> Bool {
  match tone {
    :root | :major_third => true
    :fifth => not said.has(:altered)
    :diminished_seventh | :minor_seventh | :major_seventh => stands_on(said, :ninth, tone, among)
      or stands_on(said, :eleventh, tone, among)
      or stands_on(said, :thirteenth, tone, among)
    :ninth => reaches(said, :eleventh) or reaches(said, :thirteenth)
    :eleventh => reaches(said, :thirteenth) and is_minor(among)
    else => false
  }
}

pub spec fn leaves_out(words: [Word], degree: Degree) -> Bool {
  words.has(:omit(degree)) or (degree == :third and words.has(:suspended))
}

// Whether the chord has this number, as both C13 and Cmaj13 have 13.
pub spec fn reaches(words: [Word], top: Height) -> Bool {
  words.has(:stacked(top)) or words.has(:stacked_major(top))
}

spec fn is_minor(words: [Word]) -> Bool {
  words.has(:minor) or words.has(:diminished) or words.has(:half_diminished)
}

// Whether the chord has this number, with this 7th below it.
spec fn stands_on(said: [Word], top: Height, seventh: Tone, among: [Word]) -> Bool {
  (said.has(:stacked(top)) and seventh == bare_seventh(among))
    or (said.has(:stacked_major(top)) and seventh == :major_seventh)
}

spec fn bare_seventh(words: [Word]) -> Tone {
  match (words.has(:major), words.has(:diminished)) {
    (true, _) => :major_seventh
    (false, true) => :diminished_seventh
    (false, false) => :minor_seventh
  }
}
