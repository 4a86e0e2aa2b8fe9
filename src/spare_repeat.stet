// One agreed place to take an extra repeat, for when the procession runs late. The players carry on
// from the same sheet, and may still finish early, so each ending from there on has to allow it
// too.
import ./cue_sheet { Cue, Ending }
import ./positions { Piece }
import ./rules
import ./score { Score, Section }

// `first_bar` is that of the cue to repeat. The bars and the time are what the repeat adds.
pub data SpareRepeat { letter: Text, first_bar: Int, bars: Int, milliseconds: Int }

// A whole performance that the sheet offers: its route, or the start of that and an early ending.
data Performance { order: List<Size>, includes_passage: Bool }

// `cues` are those of `order`, and `piece` has the tempos that it's played at.
pub fn last_place(piece: Piece, order: [Size], cues: [Cue]) -> SpareRepeat? {
  var ahead: List<Performance> = [Performance { order, includes_passage: true }]
  for at, cue in reverse cues {
    played = order[..at + 1]
    ahead.push(ending_early(piece.score, played, cue.quickest_ending))
    if cue.ending_with_passage is some(ending) {
      ahead.push(ending_early(piece.score, played, ending))
    }

    if has_spare_play(piece.score, order[at], ahead) and keeps_passage(piece.passage, at, ahead) {
      return describe(piece.score.sections[order[at]], cue.first_bar)
    }
  }

  none
}

fn ending_early(music: Score, played: [Size], ending: Ending) -> Performance {
  rest: List<Size> = ending.order.map(letter => {
    music.sections.find_where(section => section.letter == letter)
      else panic("an ending is made of the score's sections")
  })

  Performance { order: played + rest, includes_passage: ending.includes_passage }
}

fn has_spare_play(music: Score, index: Size, performances: [Performance]) -> Bool {
  music.successors[index].has(index) and performances.all(each => {
    each.order.count(played => played == index) < music.sections[index].max_plays
  })
}

// A repeat can only split a passage that's under way, which is likeliest in the nearest cues'
// endings. Those come last, so starting there saves seconds on a long route.
fn keeps_passage(passage: [Size], at: Size, performances: [Performance]) -> Bool {
  for each in reverse performances {
    if each.includes_passage
        and not rules.has_passage(each.order[..at + 1] + each.order[at..], passage) {
      return false
    }
  }

  true
}

// `Section.length` rounds each beat, which can tip a very long section to the next millisecond.
fn describe(section: Section, first_bar: Int) -> SpareRepeat {
  beats = section.bars * section.beats_per_bar
  milliseconds = (beats * 60_000 + section.tempo / 2) / section.tempo
  SpareRepeat { letter: section.letter, first_bar, bars: section.bars, milliseconds }
}
