// A slow, plain model of the spec, which lists every route of a small arrangement by its letters.
import random
import ./score { Section }

pub data Route { letters: List<Text>, bars: Int, seconds: F64 }

pub fn all_routes(sections: [Section]) -> List<Route> {
  var routes = List<Route>()
  go_on(sections, Route { letters: [], bars: 0, seconds: 0.0 }, sections[0], edit routes)
  routes
}

fn go_on(sections: [Section], before: Route, section: Section, edit routes: List<Route>) {
  if before.letters.count(letter => letter == section.letter) == section.max_plays { return }
  var route = copy before
  route.letters.push(section.letter)
  route.bars += section.bars
  route.seconds += F64(section.bars * section.beats_per_bar) * 60.0 / F64(section.tempo)
  if section.is_ending { routes.push(copy route) }
  for next in sections {
    if section.followed_by.has(next.letter) { go_on(sections, route, next, edit routes) }
  }
}

// Each letter here is one character.
pub fn Route.has_passage(self, passage: [Text]) -> Bool {
  @letters.join("").contains(passage.join(""))
}

pub fn Route.milliseconds(self) -> Int {
  (@seconds * 1_000.0).round().to_int() else panic("a route is short")
}

pub fn Route.miss(self, seconds: Int) -> F64 { (@seconds - F64(seconds)).abs() }

// The letters are one of these routes, and none of the others is shorter.
pub fn is_quickest(routes: [Route], letters: [Text]) -> Bool {
  chosen = routes.first_where(route => route.letters == letters) else return false
  routes.all(route => chosen.seconds <= route.seconds + 1e-6)
}

// Up to six sections, with few enough plays that their routes can be listed.
pub fn random_sections(edit rng: random.Rng) -> List<Section> {
  letters = ["A", "B", "C", "D", "E", "F"].first_items(1 + rng.below(6))
  tempos = if rng.below(2) == 0 { [72, 72, 72] } else { [60, 72, 113] }
  var sections = List<Section>(), repeats_left = 5
  for letter in letters {
    var followed_by = List<score.Letter>()
    for next in letters {
      if rng.below(5) < 2 { followed_by.push(next) }
    }

    rng.shuffle(edit followed_by)
    repeats = min(rng.below(3), repeats_left)
    repeats_left -= repeats
    sections.push(Section {
      letter,
      bars: 1 + rng.below(4),
      beats_per_bar: 3 + rng.below(2),
      tempo: tempos[rng.below(3)],
      max_plays: 1 + repeats,
      followed_by,
      is_ending: rng.below(2) == 0,
    })
  }

  sections
}

// Up to four letters, along approved joins. It needn't be in any route.
pub fn random_passage(sections: [Section], edit rng: random.Rng) -> List<score.Letter> {
  var passage = List<score.Letter>(), next = sections.map(section => section.letter)
  for _ in 0..rng.below(5) {
    letter = copy (rng.choice(next) else break)
    next = sections.filter(section => section.letter == letter)[0].followed_by
    passage.push(letter)
  }

  passage
}

// A small change, which some routes outlast.
pub fn revise_at_random(edit sections: List<Section>, edit rng: random.Rng) {
  other = rng.below(sections.size)
  letter = copy sections[other].letter
  at = rng.below(sections.size)
  match rng.below(6) {
    0 => sections[at].followed_by.retain(next => next != letter)
    1 => sections[at].followed_by.push_unique(letter)
    2 => sections[at].is_ending = not sections[at].is_ending
    3 => sections[at].max_plays = max(sections[at].max_plays - 1, 1)
    4 => sections[at].bars = 1 + rng.below(4)
    else => sections.swap(at, other)
  }
}
