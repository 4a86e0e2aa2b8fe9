// A cue sheet as plain text, to put on a music stand.
import unicode
import ./cue_sheet { CueSheet, Ending }
import ./rules { TimeAllowed }
import ./score { marked_pace }

// What a sheet was worked out from: the procession's revision, and the arrangement's. Whatever
// changes a sheet raises one of them, so its last line tells it from any other.
pub data Edition { procession_revision: Int, arrangement_revision: Int, title: Text }

pub fn of(sheet: CueSheet, edition: Edition) -> Text {
  var rows: List<List<Text>> = [["Section", "Bar", "Time", "To end early", "With the passage"]]
  for cue in sheet.cues {
    rows.push([
      cue.letter,
      "{cue.first_bar}",
      clock_time(cue.starts_at_milliseconds),
      directions(cue.quickest_ending),
      directions(cue.ending_with_passage else cue.quickest_ending),
    ])
  }

  """
    Order: {sheet.order.join(" ")}
    {sheet.bars.with_noun("bar", "bars")}, {clock_time(sheet.milliseconds)}
    {tempo_line(sheet)}{spare_repeat_line(sheet)}
    {unicode.format_table(rows, [])}
    {slow_endings_line(sheet)}Plan {edition.procession_revision}, for revision {edition.arrangement_revision} of {edition.title}

    """
}

// The lines that go under the message that no route was found.
pub fn of_nearest(shorter: Int?, longer: Int?, are_exact: Bool, time: TimeAllowed) -> Text {
  var lines = ""
  if shorter is some(length) {
    lines.add("Nearest shorter: {clock(nearest_seconds(length, time))}\n")
  }

  if longer is some(length) {
    lines.add("Nearest longer: {clock(nearest_seconds(length, time))}\n")
  }

  if not are_exact { lines.add("There may be nearer lengths.\n") }
  lines
}

// The whole second that's printed for a length outside the time allowed.
fn nearest_seconds(milliseconds: Int, time: TimeAllowed) -> Int {
  // It's never a time that was allowed.
  claim if milliseconds >= 0 and not is_allowed(time, milliseconds) {
    not is_allowed(time, result * 1_000)
  }

  // No other second that was refused is nearer to the length, and a half goes up.
  claim if milliseconds >= 0 and not is_allowed(time, milliseconds) {
    every other: Int {
      if other != result and not is_allowed(time, other * 1_000) {
        (result * 1_000 - milliseconds).abs() < (other * 1_000 - milliseconds).abs()
          or (other == result - 1 and milliseconds == other * 1_000 + 500)
      }
    }
  }

  (least, most) = (time.seconds - time.seconds_under, time.seconds + time.seconds_over)
  rounded = to_seconds(milliseconds)
  if not (least <= rounded <= most) { return rounded }
  if milliseconds < least * 1_000 { least - 1 } else { most + 1 }
}

spec fn is_allowed(time: TimeAllowed, milliseconds: Int) -> Bool {
  (time.seconds - time.seconds_under) * 1_000
    <= milliseconds
    <= (time.seconds + time.seconds_over) * 1_000
}

// With its line break. At the marked tempos there's no such line.
fn tempo_line(sheet: CueSheet) -> Text {
  if sheet.pace == marked_pace { return "" }
  tempos = sheet.tempos.map(each => "{each.letter} {each.tempo}")
  "Tempos: {tempos.join(", ")}\n"
}

// With its line break, if there's a spare repeat.
fn spare_repeat_line(sheet: CueSheet) -> Text {
  spare = sheet.spare_repeat else return ""
  added = clock_time(spare.milliseconds)
  "If running late: repeat {spare.letter} at bar {spare.first_bar} (adds {added})\n"
}

// With its line break, if the search for the endings with the passage gave up.
fn slow_endings_line(sheet: CueSheet) -> Text {
  if sheet.passage_endings_are_quickest { return "" }
  "There may be quicker endings with the passage.\n"
}

fn directions(ending: Ending) -> Text {
  if ending.order.is_empty() { return "end here" }
  "then {ending.order.join(" ")} ({clock_time(ending.milliseconds)})"
}

// Minutes and seconds, to the nearest second.
fn clock_time(milliseconds: Int) -> Text { clock(to_seconds(milliseconds)) }

fn to_seconds(milliseconds: Int) -> Int { (milliseconds + 500) / 1_000 }
fn clock(seconds: Int) -> Text { "{seconds / 60}:{(seconds % 60).zero_pad(2)}" }

expect clock_time(6_499) == "0:06" and clock_time(59_500) == "1:00"
