// A slow, plain model of the spec, which lists every route of a small arrangement by its letters.
import random
import ./score { Section }

pub data Route { letters: List<Text>, bars: Int, seconds: F64, nanoseconds: Int = 0 }

pub fn all_routes(sections: [Section]) -> List<Route> {
  var routes = List<Route>()
  go_on(sections, Route { letters: [], bars: 0, seconds: 0.0 }, sections[0], edit routes)
  routes
}

fn go_on(sections: [Section], before: Route, section: Section, edit routes: List<Route>) {
  if before.letters.count(letter => letter == section.letter) == section.max_plays { return }
  var route = copy before
  route.letters.push(section.letter)
  route.bars += section.bars
  route.seconds += F64(section.bars * section.beats_per_bar) * 60.0 / F64(section.tempo)
  route.nanoseconds += section.bars * section.beats_per_bar * rounded(60e9 / F64(section.tempo))
  if section.is_ending { routes.push(copy route) }
  for next in sections {
    if section.followed_by.has(next.letter) { go_on(sections, route, next, edit routes) }
  }
}

// Each letter here is one character.
pub fn Route.has_passage(self, passage: [Text]) -> Bool {
  @letters.join("").contains(passage.join(""))
}

// At some tempos a route ends on half a millisecond, so it matters that each beat is rounded to a
// nanosecond, as README.md says.
pub fn Route.milliseconds(self) -> Int { rounded(F64(@nanoseconds) / 1e6) }

pub fn milliseconds_of(section: Section) -> Int {
  rounded(F64(section.bars * section.beats_per_bar) * 60_000.0 / F64(section.tempo))
}

fn rounded(number: F64) -> Int { number.round().to_int() else panic("the numbers are small") }

pub fn Route.miss(self, seconds: Int) -> F64 { (@seconds - F64(seconds)).abs() }

// The routes that begin with what has been played.
pub fn ways_on(routes: [Route], played: [Text]) -> List<Route> {
  routes.filter(route => route.letters.first_items(played.size) == played)
}

// The letters are one of these routes, and none of the others is shorter.
pub fn is_quickest(routes: [Route], letters: [Text]) -> Bool {
  chosen = routes.first_where(route => route.letters == letters) else return false
  routes.all(route => chosen.seconds <= route.seconds + 1e-6)
}

// The last place in `order` where its section can be played twice running, and the sheet followed
// from there. `endings` has, for each place, the early endings that the sheet gives.
pub fn last_spare_place(
  routes: [Route],
  passage: [Text],
  order: [Text],
  endings: [List<List<Text>>],
) -> Int? {
  for at in reverse 0..order.size {
    var ways: List<List<Text>> = [copy order]
    for later in at..order.size {
      for ending in endings[later] { ways.push(order[..later + 1] + ending) }
    }

    if ways.all(way => survives_repeat(routes, passage, way, at)) { return at }
  }

  none
}

fn survives_repeat(routes: [Route], passage: [Text], way: [Text], at: Int) -> Bool {
  var letters = copy way
  letters.insert(at, way[at])
  longer = routes.first_where(route => route.letters == letters) else return false
  longer.has_passage(passage) or not way.join("").contains(passage.join(""))
}

// The sections with the tempos that they have at that pace.
pub fn at_pace(sections: [Section], pace: Int) -> List<Section> {
  sections.map(section => {
    var tempo = rounded(F64(section.tempo * pace) / 100.0)
    if tempo < section.tempo { tempo = max(tempo, section.slowest_tempo else section.tempo) }
    if tempo > section.tempo { tempo = min(tempo, section.fastest_tempo else section.tempo) }
    Section { ..section, tempo }
  })
}

pub type Verdict = fits(pace: Int) | nothing_fits(shorter: Int?, longer: Int?)

// Which pace to take, if a route may last from `least` to `most` milliseconds.
pub fn verdict(sections: [Section], passage: [Text], least: Int, most: Int) -> Verdict {
  var lengths = List<Int>()
  for distance in 0..=20 {
    for pace in [100 - distance, 100 + distance] {
      for route in all_routes(at_pace(sections, pace)) {
        if not route.has_passage(passage) { continue }
        if least <= route.milliseconds() <= most { return :fits(pace) }
        lengths.push(route.milliseconds())
      }
    }
  }

  :nothing_fits(
    shorter: lengths.filter(length => length < least).max(),
    longer: lengths.filter(length => length > most).min(),
  )
}

// Up to six sections, with few enough plays that their routes can be listed.
pub fn random_sections(edit rng: random.Rng) -> List<Section> {
  letters = ["A", "B", "C", "D", "E", "F"].first_items(1 + rng.below(6))
  tempos = if rng.below(2) == 0 { [72, 72, 72] } else { [60, 72, 113] }
  var sections = List<Section>(), repeats_left = 5
  for letter in letters {
    var followed_by = List<score.Letter>()
    for next in letters {
      if rng.below(5) < 2 { followed_by.push(next) }
    }

    rng.shuffle(edit followed_by)
    repeats = min(rng.below(3), repeats_left)
    repeats_left -= repeats
    sections.push(Section {
      letter,
      bars: 1 + rng.below(4),
      beats_per_bar: 3 + rng.below(2),
      tempo: tempos[rng.below(3)],
      max_plays: 1 + repeats,
      followed_by,
      is_ending: rng.below(2) == 0,
    })
  }

  sections
}

// One in four has no ranges.
pub fn random_ranged_sections(edit rng: random.Rng) -> List<Section> {
  var sections = random_sections(edit rng)
  if rng.below(4) > 0 {
    for edit section in sections { give_random_range(edit section, edit rng) }
  }

  sections
}

// Either end may be left out, or be beyond any pace.
fn give_random_range(edit section: Section, edit rng: random.Rng) {
  (tempo, below, above) = (section.tempo, rng.below(20), rng.below(20))
  section.slowest_tempo = if rng.below(3) == 0 { none } else { score.Tempo.of(tempo - below) }
  section.fastest_tempo = if rng.below(3) == 0 { none } else { score.Tempo.of(tempo + above) }
}

// Up to four letters, along approved joins. It needn't be in any route.
pub fn random_passage(sections: [Section], edit rng: random.Rng) -> List<score.Letter> {
  var passage = List<score.Letter>(), next = sections.map(section => section.letter)
  for _ in 0..rng.below(5) {
    letter = copy (rng.choice(next) else break)
    next = sections.filter(section => section.letter == letter)[0].followed_by
    passage.push(letter)
  }

  passage
}

// A small change, which some routes outlast.
pub fn revise_at_random(edit sections: List<Section>, edit rng: random.Rng) {
  other = rng.below(sections.size)
  letter = copy sections[other].letter
  at = rng.below(sections.size)
  match rng.below(8) {
    0 => sections[at].followed_by.retain(next => next != letter)
    1 => sections[at].followed_by.push_unique(letter)
    2 => sections[at].is_ending = not sections[at].is_ending
    3 => sections[at].max_plays = max(sections[at].max_plays - 1, 1)
    4 => sections[at].bars = 1 + rng.below(4)
    5 | 6 => give_random_range(edit sections[at], edit rng)
    else => sections.swap(at, other)
  }
}
