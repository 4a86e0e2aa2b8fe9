// An arrangement's music: its sections, how long each lasts, and which may follow which.
import json { Json }
import sql { Row }

pub const max_sections = 64
pub const marked_pace: Pace = 100

// A rehearsal letter, or a short word such as Coda.
pub type Letter = Text
  where 1 <= it.size <= 12 and it.bytes.all(byte => byte.is_letter() or byte.is_digit()),
    "must be 1 to 12 letters or digits"

pub type Bars = Int where 1 <= it <= 1_000
pub type BeatsPerBar = Int where 1 <= it <= 32
pub type Tempo = Int where 10 <= it <= 400  // beats a minute
pub type Pace = Int where 80 <= it <= 120   // a percentage of the marked tempos
pub type MaxPlays = Int where 1 <= it <= 16
pub type Letters = List<Letter> where it.size <= max_sections

pub data Section is Json, Row {
  letter: Letter,
  bars: Bars,
  beats_per_bar: BeatsPerBar = 4,
  tempo: Tempo,
  // The range that the arranger approves. An end that's left out counts as `tempo`.
  slowest_tempo: Tempo? = none,
  fastest_tempo: Tempo? = none,
  // The repeat limit, which counts the first time through.
  max_plays: MaxPlays = 1,
  // The approved joins. A section that may be repeated at once lists itself.
  followed_by: Letters = [],
  is_ending: Bool = false,
}

pub spec fn Section.approves(self, tempo: Int) -> Bool {
  (@slowest_tempo else @tempo) <= tempo and tempo <= (@fastest_tempo else @tempo)
}

fn Section.slowest(self) -> Tempo { @slowest_tempo else @tempo }
fn Section.fastest(self) -> Tempo { @fastest_tempo else @tempo }

pub fn Section.tempo_at(self, pace: Pace) -> Tempo {
  claim if @approves(@tempo) { @approves(result) }

  // No approved tempo is nearer to that percentage, and the faster wins a tie.
  claim if @approves(result + 1) { @tempo * pace < 100 * result + 50 }
  claim if @approves(result - 1) { @tempo * pace >= 100 * result - 50 }

  max(@slowest(), min((@tempo * pace + 50) / 100, @fastest()))
}

// Lengths of music are in nanoseconds.
pub const millisecond = 1_000_000
pub const second = 1_000_000_000

// The beat is rounded, and not the section, so that lengths at one tempo are in exact proportion.
// That's an error of at most 12 microseconds in an hour.
pub fn Section.length(self) -> Int {
  // It's within half a nanosecond a beat of the exact length.
  claim 2 * (result * @tempo - @bars * @beats_per_bar * 60 * second).abs()
    <= @tempo * @bars * @beats_per_bar
  claim 0 < result <= 200_000 * second

  beat = (60 * second + @tempo / 2) / @tempo
  @bars * @beats_per_bar * beat
}

pub fn to_milliseconds(length: Int) -> Int { (length + millisecond / 2) / millisecond }

// Sections whose letters and joins make sense together. Other modules refer to a section by its
// index, and every route begins with section 0.
pub type Score { pub readonly sections: List<Section>, pub readonly successors: List<List<Size>> }
  claim 1 <= @sections.size <= max_sections and @successors.size == @sections.size
  claim every section in @sections { section.approves(section.tempo) }
  // A letter names one section.
  claim every i in 0..@sections.size {
    every j in 0..i { @sections[i].letter != @sections[j].letter }
  }
  // `successors` has the arranger's joins and no others.
  claim every i in 0..@sections.size {
    every j in @successors[i] {
      j < @sections.size and @sections[i].followed_by.has(@sections[j].letter)
    }
  }
  claim every i in 0..@sections.size {
    every j in 0..@sections.size {
      if @sections[i].followed_by.has(@sections[j].letter) { @successors[i].has(j) }
    }
  }

pub type ScoreError =
  | section_count
  | duplicate_letter(Text)
  | tempo_outside_range(Text)
  | unknown_letter(Text)
  | unapproved_join(Text, Text)

pub fn Score.new(sections: [Section]) -> Score {
  claim if succeeds { result.sections == sections }

  // Any sections that make sense together are accepted.
  claim succeeds
    == (1 <= sections.size <= 64
      and (every section in sections { section.approves(section.tempo) })
      and (every i in 0..sections.size {
        every j in 0..i { sections[i].letter != sections[j].letter }
      })
      and every section in sections {
        every letter in section.followed_by {
          any next in sections { next.letter == letter }
        }
      })

  if not (1 <= sections.size <= max_sections) { fail ScoreError.section_count }
  for i, section in sections {
    if sections[..i].any(earlier => earlier.letter == section.letter) {
      fail ScoreError.duplicate_letter(section.letter)
    }

    if not (section.slowest() <= section.tempo <= section.fastest()) {
      fail ScoreError.tempo_outside_range(section.letter)
    }
  }

  var successors = List<List<Size>>()
  for section in sections { successors.push(indexes_of(sections, section.followed_by)) }
  Score { sections, successors }
}

// The music as it's played at that pace. `self` has to have the marked tempos.
pub fn Score.at_pace(self, pace: Pace) -> Score {
  claim result.sections.size == @sections.size and result.successors == @successors
  claim every index, section in @sections {
    result.sections[index] == Section { ..section, tempo: section.tempo_at(pace) }
  }

  sections = @sections.map(section => Section { ..section, tempo: section.tempo_at(pace) })
  Score { sections, successors: @successors }
}

// Returns the index of the section that each letter names.
pub fn indexes_of(sections: [Section], letters: [Letter]) -> List<Size> {
  claim fails == letters.any(letter => sections.all(section => section.letter != letter))
  claim if succeeds {
    result.size == letters.size and every at in 0..letters.size {
      result[at] < sections.size and sections[result[at]].letter == letters[at]
    }
  }

  var indexes = List<Size>()
  for letter in letters {
    indexes.push(
      sections.find_where(section => section.letter == letter)
        else fail ScoreError.unknown_letter(letter)
    )
  }

  indexes
}
