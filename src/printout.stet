// A procession's answer as plain text, to put on a music stand.
import unicode
import ./cue_sheet { Cue, CueSheet, Ending }
import ./nearest { Nearest }
import ./planning { Answer }
import ./rules { TimeAllowed }
import ./score { marked_pace }

// What a sheet was worked out from: the procession's revision, and the arrangement's. Whatever
// changes a sheet raises one of them, so its last line tells it from any other.
pub data Edition { procession_revision: Int, arrangement_revision: Int, title: Text }

// A line that's none isn't printed.
type Lines = List<Text?>

pub fn of(name: Str, time: TimeAllowed, answer: Answer, edition: Edition) -> Text {
  message = answer.outcome().message
  lines: Lines = match answer {
    :route(sheet, _) => [
      name,
      "Order: {sheet.order.join(" ")}",
      "{sheet.bars.with_noun("bar", "bars")}, {clock_from_milliseconds(sheet.milliseconds)}",
      tempo_line(sheet),
      spare_repeat_line(sheet),
      "",
      cue_table(sheet.cues),
      "",
      slow_endings_line(sheet),
      edition_line(edition),
    ]
    :no_route(lengths) | :undecided(lengths) => [
      name,
      message,
      nearest_line("shorter", lengths.shorter, time),
      nearest_line("longer", lengths.longer, time),
      nearer_lengths_line(lengths),
    ]
    :outdated => [name, message]
  }

  var text = ""
  for line in lines {
    text.add(line else continue)
    text.add("\n")
  }

  text
}

// ## With a route

fn tempo_line(sheet: CueSheet) -> Text? {
  if sheet.pace == marked_pace { return none }
  tempos = sheet.tempos.map(each => "{each.letter} {each.tempo}")
  "Tempos: {tempos.join(", ")}"
}

fn spare_repeat_line(sheet: CueSheet) -> Text? {
  spare = try sheet.spare_repeat
  added = clock_from_milliseconds(spare.milliseconds)
  "If running late: repeat {spare.letter} at bar {spare.first_bar} (adds {added})"
}

fn cue_table(cues: [Cue]) -> Text {
  var rows: List<List<Text>> = [["Section", "Bar", "Time", "To end early", "With the passage"]]
  for cue in cues {
    rows.push([
      cue.letter,
      "{cue.first_bar}",
      clock_from_milliseconds(cue.starts_at_milliseconds),
      directions(cue.quickest_ending),
      directions(cue.ending_with_passage else cue.quickest_ending),
    ])
  }

  unicode.format_table(rows, []).trim_suffix("\n")
}

fn directions(ending: Ending) -> Text {
  if ending.order.is_empty() { return "end here" }
  "then {ending.order.join(" ")} ({clock_from_milliseconds(ending.milliseconds)})"
}

fn slow_endings_line(sheet: CueSheet) -> Text? {
  if sheet.passage_endings_are_quickest { return none }
  "There may be quicker endings with the passage."
}

fn edition_line(edition: Edition) -> Text {
  Edition { procession_revision, arrangement_revision, title } = edition
  "Plan {procession_revision}, for revision {arrangement_revision} of {title}"
}

// ## Without one

fn nearest_line(side: Str, milliseconds: Int?, time: TimeAllowed) -> Text? {
  seconds = nearest_seconds(try milliseconds, time)
  "Nearest {side}: {clock_from_seconds(seconds)}"
}

fn nearer_lengths_line(lengths: Nearest) -> Text? {
  if lengths.are_exact { return none }
  "There may be nearer lengths."
}

// The whole second that's printed for a length outside the time allowed.
fn nearest_seconds(milliseconds: Int, time: TimeAllowed) -> Int {
  // It's never a time that was allowed.
  claim if milliseconds >= 0 and not is_allowed(time, milliseconds) {
    not is_allowed(time, result * 1_000)
  }

  // No other second that was refused is nearer to the length, and a half goes up.
  claim if milliseconds >= 0 and not is_allowed(time, milliseconds) {
    every other: Int {
      if other != result and not is_allowed(time, other * 1_000) {
        (result * 1_000 - milliseconds).abs() < (other * 1_000 - milliseconds).abs()
          or (other == result - 1 and milliseconds == other * 1_000 + 500)
      }
    }
  }

  (least, most) = (time.seconds - time.seconds_under, time.seconds + time.seconds_over)
  rounded = to_seconds(milliseconds)
  if not (least <= rounded <= most) { return rounded }
  if milliseconds < least * 1_000 { least - 1 } else { most + 1 }
}

spec fn is_allowed(time: TimeAllowed, milliseconds: Int) -> Bool {
  (time.seconds - time.seconds_under) * 1_000
    <= milliseconds
    <= (time.seconds + time.seconds_over) * 1_000
}

// ## Times

fn clock_from_seconds(seconds: Int) -> Text { "{seconds / 60}:{(seconds % 60).zero_pad(2)}" }

// To the nearest second.
fn clock_from_milliseconds(milliseconds: Int) -> Text {
  clock_from_seconds(to_seconds(milliseconds))
}

fn to_seconds(milliseconds: Int) -> Int { (milliseconds + 500) / 1_000 }

expect clock_from_milliseconds(6_499) == "0:06" and clock_from_milliseconds(59_500) == "1:00"
