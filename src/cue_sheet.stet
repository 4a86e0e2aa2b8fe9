// What the players are given: a route in rehearsal letters, with a way out of every section. A
// CueSheet can only be made here, from an order that keeps every rule.
import json { Json }
import ./endings
import ./positions { Piece }
import ./rules {
  TimeAllowed, fitting, includes, playable, spells, total_bars, total_length, total_milliseconds,
  under_way,
}
import ./score { Pace, Score, to_milliseconds }
import ./search { Budget, Goal, is_candidate }
import ./spare_repeat { SpareRepeat }

pub type CueSheet {
  pub readonly order: List<Text>,
  pub readonly bars: Int,
  pub readonly milliseconds: Int,
  pub readonly pace: Pace,
  // For each section that the route or an early ending plays, in the arrangement's order.
  pub readonly tempos: List<SectionTempo>,
  pub readonly spare_repeat: SpareRepeat?,
  pub readonly cues: List<Cue>,
  // False if the search ran out of budget, so that some `ending_with_passage` may not be the
  // quickest.
  pub readonly passage_endings_are_quickest: Bool,
}

pub CueSheet is Json

pub data SectionTempo { letter: Text, tempo: Int }

// One playing of a section. A repeat has a cue of its own, since it may have fewer ways out.
pub data Cue {
  letter: Text,
  // These count from the start of the route, whose first bar is 1.
  first_bar: Int,
  starts_at_milliseconds: Int,
  quickest_ending: Ending,
  // Given only where the quickest ending would leave out the couple's passage.
  ending_with_passage: Ending?,
}

// What to play after finishing a section. If `order` is empty, that section is itself an ending.
pub data Ending { order: List<Text>, bars: Int, milliseconds: Int, includes_passage: Bool }

// Returns none unless the order is a route that fits at that pace.
pub fn CueSheet.of(
  marked: Piece,
  pace: Pace,
  order: [Size],
  time: TimeAllowed,
  budget: Budget = Budget {},
) -> CueSheet? {
  claim (result is not none) == fitting(marked.score.at_pace(pace), order, marked.passage, time)
  claim if result is some(sheet) {
    sheet.pace == pace and is_sheet_of(marked.at_pace(pace), order, sheet)
  }

  claim if result is some(sheet) { has_approved_tempos(marked.score, sheet) }

  piece = marked.at_pace(pace)
  if not rules.fits(piece.score, order, piece.passage, time) { return none }
  var cues = List<Cue>(), budget_left = budget
  for at in 0..order.size { cues.push(cue_at(piece, order, at, edit budget_left)) }
  prove every at, index in order { cues[at].letter == marked.score.sections[index].letter }

  CueSheet {
    order: letters_of(piece.score, order),
    bars: rules.count_bars(piece.score, order),
    milliseconds: to_milliseconds(rules.length_of(piece.score, order)),
    pace,
    tempos: tempos_of(piece.score, cues),
    spare_repeat: spare_repeat.last_place(piece, order, cues),
    cues,
    passage_endings_are_quickest: budget_left.work > 0,
  }
}

// The sheet says truly what the order is, how to end early from each of its sections, and where to
// take a spare repeat.
pub spec fn is_sheet_of(piece: Piece, order: [Size], sheet: CueSheet) -> Bool {
  spells(piece.score, order, sheet.order)
    and sheet.bars == total_bars(piece.score, order)
    and sheet.milliseconds == total_milliseconds(piece.score, order)
    and are_tempos_of(piece.score, sheet.cues, sheet.tempos)
    and sheet.cues.size == order.size
    and (every at, cue in sheet.cues { is_right_cue(piece, order[..at + 1], cue) })
    and spare_repeat.is_right(piece, order, sheet.cues, sheet.spare_repeat)
    and if sheet.passage_endings_are_quickest {
      every at, cue in sheet.cues { has_quickest_with_passage(piece, order[..at + 1], cue) }
    }
}

// Whatever the players may be asked to play has a tempo, and the arranger has approved each.
pub spec fn has_approved_tempos(marked: Score, sheet: CueSheet) -> Bool {
  (every section in marked.sections {
    if sheet.order.has(section.letter) or any cue in sheet.cues { asks_for(cue, section.letter) } {
      any given in sheet.tempos { given.letter == section.letter }
    }
  })
    and every given in sheet.tempos {
      any section in marked.sections {
        section.letter == given.letter and section.approves(given.tempo)
      }
    }
}

// The tempos are the score's, for just the sections that the cues ask for.
spec fn are_tempos_of(score: Score, cues: [Cue], tempos: [SectionTempo]) -> Bool {
  (every section in score.sections {
    (any cue in cues { asks_for(cue, section.letter) })
      == any given in tempos { given.letter == section.letter }
  })
    and every given in tempos {
      any section in score.sections {
        section.letter == given.letter and section.tempo == given.tempo
      }
    }
}

spec fn asks_for(cue: Cue, letter: Text) -> Bool {
  cue.letter == letter
    or cue.quickest_ending.order.has(letter)
    or (cue.ending_with_passage is some(ending) and ending.order.has(letter))
}

// The cue is for the last section of `played`.
pub spec fn is_right_cue(piece: Piece, played: [Size], cue: Cue) -> Bool {
  under_way(piece.score, played)
    and cue.letter == piece.score.sections[played[played.size - 1]].letter
    and cue.first_bar == 1 + total_bars(piece.score, played[..played.size - 1])
    and cue.starts_at_milliseconds == total_milliseconds(piece.score, played[..played.size - 1])
    and (any rest: List<Size> {
      describes(piece, played, rest, cue.quickest_ending) and is_quickest(piece.score, played, rest)
    })
    and match cue.ending_with_passage {
      some(ending) => ending.includes_passage
        and any rest: List<Size> { describes(piece, played, rest, ending) }
      none => cue.quickest_ending.includes_passage
    }
}

// Playing `rest` after `played` keeps the rules, and the ending says truly what that is.
pub spec fn describes(piece: Piece, played: [Size], rest: [Size], ending: Ending) -> Bool {
  playable(piece.score, played + rest)
    and spells(piece.score, rest, ending.order)
    and ending.bars == total_bars(piece.score, rest)
    and ending.milliseconds == total_milliseconds(piece.score, rest)
    and ending.includes_passage == includes(played + rest, piece.passage)
}

spec fn is_quickest(score: Score, played: [Size], rest: [Size]) -> Bool {
  every other: List<Size> {
    if playable(score, played + other) { total_length(score, rest) <= total_length(score, other) }
  }
}

// No way to finish that has the passage is quicker than the cue's.
spec fn has_quickest_with_passage(piece: Piece, played: [Size], cue: Cue) -> Bool {
  any rest: List<Size> {
    describes(piece, played, rest, cue.ending_with_passage else cue.quickest_ending)
      and is_quickest_with_passage(piece, played, rest)
  }
}

spec fn is_quickest_with_passage(piece: Piece, played: [Size], rest: [Size]) -> Bool {
  every other: List<Size> {
    if is_candidate(piece, played, other) {
      total_length(piece.score, played + rest) <= total_length(piece.score, other)
    }
  }
}

fn cue_at(piece: Piece, order: [Size], at: Size, edit budget: Budget) -> Cue {
  proved require playable(piece.score, order) and includes(order, piece.passage) and at < order.size
  claim is_right_cue(piece, order[..at + 1], result)
  claim budget.work <= old budget.work
  claim if budget.work > 0 { has_quickest_with_passage(piece, order[..at + 1], result) }

  played = order[..at + 1]
  rest = endings.quickest(piece.score, played) else panic("the rest of the route is one way to end")
  prove every other: List<Size> {
    if is_candidate(piece, played, other) {
      total_length(piece.score, played + rest) <= total_length(piece.score, other)
    }
  } by {
    prove other == played + other[played.size..]
  }

  quickest_ending = describe(piece, played, rest)
  ending_with_passage = if quickest_ending.includes_passage {
    none
  } else {
    some(describe(piece, played, rest_with_passage(piece, order, at, edit budget)))
  }

  Cue {
    letter: piece.score.sections[order[at]].letter,
    first_bar: 1 + rules.count_bars(piece.score, order[..at]),
    starts_at_milliseconds: to_milliseconds(rules.length_of(piece.score, order[..at])),
    quickest_ending,
    ending_with_passage,
  }
}

// Returns the quickest way on from `order[at]` that still includes the passage. At worst, that's
// the rest of the route.
fn rest_with_passage(piece: Piece, order: [Size], at: Size, edit budget: Budget) -> List<Size> {
  proved require playable(piece.score, order) and includes(order, piece.passage) and at < order.size
  claim playable(piece.score, order[..at + 1] + result)
  claim includes(order[..at + 1] + result, piece.passage)
  claim budget.work <= old budget.work
  claim if budget.work > 0 { is_quickest_with_passage(piece, order[..at + 1], result) }

  played = order[..at + 1]
  goal = Goal { target: 0, shortest: 0, longest: rules.length_of(piece.score, order) - 1 }
  best = search.closest(piece, played, goal, edit budget).order else copy order
  copy best[at + 1..]
}

fn describe(piece: Piece, played: [Size], rest: [Size]) -> Ending {
  proved require playable(piece.score, played + rest)
  claim describes(piece, played, rest, result)

  Ending {
    order: letters_of(piece.score, rest),
    bars: rules.count_bars(piece.score, rest),
    milliseconds: to_milliseconds(rules.length_of(piece.score, rest)),
    includes_passage: rules.has_passage(played + rest, piece.passage),
  }
}

fn tempos_of(score: Score, cues: [Cue]) -> List<SectionTempo> {
  claim are_tempos_of(score, cues, result)

  var tempos = List<SectionTempo>()
  for section in score.sections {
    if cues.any(cue => cue.plays(section.letter)) {
      tempos.push(SectionTempo { letter: section.letter, tempo: section.tempo })
    }
  }

  tempos
}

fn Cue.plays(self, letter: Text) -> Bool {
  claim result == asks_for(self, letter)

  @letter == letter
    or @quickest_ending.order.has(letter)
    or (@ending_with_passage is some(ending) and ending.order.has(letter))
}

fn letters_of(score: Score, order: [Size]) -> List<Text> {
  proved require every index in order { index < score.sections.size }
  claim spells(score, order, result)

  order.map(index => score.sections[index].letter)
}
