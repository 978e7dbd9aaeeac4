// Decides which tones a chord has, from what its symbol asks for, or finds that it can't be played.
import ./tone { Degree, Tone }

// What a symbol asks for. `C13b9` names the 13th and the flat 9th, and only implies the 5th and the
// natural 9th. An implied tone gives way to whatever else the symbol says about its degree.
pub data Request {
  named: Set<Tone> = Set(),
  implied: Set<Tone> = Set(),
  omitted: Set<Degree> = Set(),
}

pub type Contradiction = both(Tone, Tone) | left_out(Tone)

pub Contradiction is Shown {
  fn text(self) -> Text {
    match self {
      :both(one, other) => "it asks for both the {one.title} and the {other.title}"
      :left_out(tone) => "it asks for the {tone.title} but leaves out the {tone.degree.title}"
    }
  }
}

// The tones of a playable chord, in rising order of degree.
pub type Stack { pub readonly tones: List<Tone> }
  claim every a in @tones {
    every b in @tones { not clash(a, b) }
  }

pub Stack is Equal

// A chord has one version of each degree, except that the two altered 9ths may sound together.
fn clash(a: Tone, b: Tone) -> Bool {
  claim result
    == (a.degree == b.degree
      and a.sharps != b.sharps
      and (a.degree != :ninth or a.sharps == 0 or b.sharps == 0))

  a != b
    and a.degree == b.degree
    and (a, b) is not (:flat_ninth, :sharp_ninth) | (:sharp_ninth, :flat_ninth)
}

fn Request.wants(self, tone: Tone) -> Bool {
  @named.has(tone)
    or (@implied.has(tone) and not @omitted.has(tone.degree) and not @names(tone.degree))
}

fn Request.names(self, degree: Degree) -> Bool { @named.any(tone => tone.degree == degree) }

pub fn resolve(request: Request) -> Stack {
  // It's refused just when it wants two tones that clash, or names a tone that it also omits.
  claim fails
    == ((any a: Tone {
      any b: Tone { request.wants(a) and request.wants(b) and clash(a, b) }
    }) or (any tone: Tone { request.named.has(tone) and request.omitted.has(tone.degree) }))

  claim if succeeds {
    every tone: Tone { result.tones.has(tone) == request.wants(tone) }
  }

  // No named tone is dropped, no omitted one is played, and none is made up.
  claim if succeeds {
    every tone in request.named { result.tones.has(tone) }
  }

  claim if succeeds {
    every tone in result.tones { not request.omitted.has(tone.degree) }
  }

  claim if succeeds {
    every tone in result.tones { request.named.has(tone) or request.implied.has(tone) }
  }

  tones = Tone.all.filter(tone => request.wants(tone))
  prove every tone: Tone { tones.has(tone) == request.wants(tone) }
  for tone in tones {
    if request.omitted.has(tone.degree) { fail Contradiction.left_out(tone) }
    if tones.first_where(other => clash(tone, other)) is some(other) {
      fail Contradiction.both(tone, other)
    }
  }

  Stack { tones }
}

pub fn Stack.has(self, tone: Tone) -> Bool { @tones.has(tone) }

pub fn Stack.has_degree(self, degree: Degree) -> Bool { @tones.any(tone => tone.degree == degree) }
