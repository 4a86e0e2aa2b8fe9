// A cue sheet as plain text, to put on a music stand.
import unicode
import ./cue_sheet { CueSheet, Ending }
import ./score { marked_pace }

// What a sheet was worked out from: the procession's revision, and the arrangement's. Whatever
// changes a sheet raises one of them, so its last line tells it from any other.
pub data Edition { plan: Int, revision: Int, title: Text }

pub fn of(sheet: CueSheet, edition: Edition) -> Text {
  var rows: List<List<Text>> = [["Section", "Bar", "Time", "To end early", "With the passage"]]
  for cue in sheet.cues {
    rows.push([
      cue.letter,
      "{cue.first_bar}",
      clock_time(cue.starts_at_milliseconds),
      directions(cue.quickest_ending),
      directions(cue.ending_with_passage else cue.quickest_ending),
    ])
  }

  """
    Order: {sheet.order.join(" ")}
    {sheet.bars.with_noun("bar", "bars")}, {clock_time(sheet.milliseconds)}
    {tempo_line(sheet)}{spare_repeat_line(sheet)}
    {unicode.format_table(rows, [])}
    Plan {edition.plan}, for revision {edition.revision} of {edition.title}

    """
}

// The lines that go under the message that no route was found.
pub fn of_nearest(shorter: Int?, longer: Int?, are_exact: Bool) -> Text {
  var lines = ""
  if shorter is some(length) { lines.add("Nearest shorter: {clock_time(length)}\n") }
  if longer is some(length) { lines.add("Nearest longer: {clock_time(length)}\n") }
  if not are_exact { lines.add("There may be nearer lengths.\n") }
  lines
}

// With its line break. At the marked tempos there's no such line.
fn tempo_line(sheet: CueSheet) -> Text {
  if sheet.pace == marked_pace { return "" }
  tempos = sheet.tempos.map(each => "{each.letter} {each.tempo}")
  "Tempos: {tempos.join(", ")}\n"
}

// With its line break, if there's a spare repeat.
fn spare_repeat_line(sheet: CueSheet) -> Text {
  spare = sheet.spare_repeat else return ""
  added = clock_time(spare.milliseconds)
  "If running late: repeat {spare.letter} at bar {spare.first_bar} (adds {added})\n"
}

fn directions(ending: Ending) -> Text {
  if ending.order.is_empty() { return "end here" }
  "then {ending.order.join(" ")} ({clock_time(ending.milliseconds)})"
}

// Minutes and seconds, to the nearest second.
fn clock_time(milliseconds: Int) -> Text {
  seconds = (milliseconds + 500) / 1_000
  "{seconds / 60}:{(seconds % 60).zero_pad(2)}"
}

expect clock_time(6_499) == "0:06" and clock_time(59_500) == "1:00"
