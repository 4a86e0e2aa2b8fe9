import ./samples { canon }

const any_time = TimeAllowed { seconds: 1, seconds_under: 0, seconds_over: 3_600 }

fn sheet_for(score: Score, passage: [Size], order: [Size]) -> CueSheet {
  CueSheet.of(Piece { score, passage }, order, any_time) else panic("it isn't a route")
}

test "a sheet has the order, the bar numbers and a way out of each section" {
  sheet = sheet_for(canon(), [2], [0, 1, 2, 0, 1])
  expect sheet.order == ["A", "B", "C", "A", "B"]
  expect sheet.bars == 24 and sheet.milliseconds == 96_000
  expect sheet.cues.map(cue => cue.first_bar) == [1, 5, 9, 17, 21]
  expect sheet.cues.map(cue => cue.starts_at_milliseconds) == [0, 16_000, 32_000, 64_000, 80_000]
  expect sheet.cues.map(cue => cue.quickest_ending.order.join(" ")) == ["D", "", "D", "D", ""]
  expect sheet.cues.map(cue => cue.quickest_ending.includes_passage)
    == [false, false, true, true, true]
}

test "there's no sheet for an order that breaks a rule" {
  expect CueSheet.of(Piece { score: canon(), passage: [] }, [0, 2, 3], any_time) is none
  expect CueSheet.of(Piece { score: canon(), passage: [2] }, [0, 3], any_time) is none
}
