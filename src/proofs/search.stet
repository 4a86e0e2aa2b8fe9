// Why a complete search misses no route.
part of search

// ## What a search knows

// Any length that's no longer wanted is no closer than the best, and no explored position leads to
// one that's still wanted.
spec fn Search.is_sound(self, piece: Piece) -> Bool {
  (match @best {
    some(best) => @goal.miss(total_length(piece.score, best))
        <= max(@max_miss + 1, @goal.close_enough)
      and @goal.shortest <= total_length(piece.score, best) <= @goal.longest
      and playable(piece.score, best)
      and includes(best, piece.passage)
    none => @max_miss >= max(@goal.target - @goal.shortest, @goal.longest - @goal.target)
  })
    and (@is_complete or @work >= @work_limit)
    and @pools.is_sound(
      piece,
      max(@goal.shortest, @goal.target - @max_miss),
      min(@goal.longest, @goal.target + @max_miss),
    )
    and if @is_complete {
      every position in @explored {
        is_hopeless(
          piece,
          position,
          max(@goal.shortest, @goal.target - @max_miss),
          min(@goal.longest, @goal.target + @max_miss),
        )
      }
    }
}

spec fn Search.follows(self, before: Search) -> Bool {
  @goal == before.goal
    and @max_miss <= before.max_miss
    and (before.is_complete or not @is_complete)
    and @work_limit == before.work_limit
    and @work >= before.work
}

// Any route that has been found since then begins with `played`.
spec fn Search.finds_only(self, before: Search, played: [Size]) -> Bool {
  @best == before.best or (@best is some(best) and played.is_prefix_of(best))
}

// Either the length isn't wanted, or the search has given up.
spec fn Search.has_ruled_out(self, length: Int) -> Bool {
  not (@is_complete
    and @goal.shortest <= length <= @goal.longest
    and @goal.miss(length) <= @max_miss)
}

// ## Where the passage is

spec fn has_at(order: [Size], passage: [Size], start: Int) -> Bool {
  0 <= start <= order.size - passage.size and order[start..start + passage.size] == passage
}

// The route has the passage wholly within `played`, or wholly after it.
spec fn continues(piece: Piece, played: [Size], order: [Size]) -> Bool {
  is_candidate(piece, played, order)
    and (includes(played, piece.passage)
      or any start in played.size..=order.size { has_at(order, piece.passage, start) })
}

proof fn passage_is_somewhere(piece: Piece, played: [Size], order: [Size]) {
  require is_candidate(piece, played, order)
  claim continues(piece, played, order)
    or any begun in 1..min(piece.passage.size, played.size + 1) {
      has_at(order, piece.passage, played.size - begun)
    }

  if range_list(0, order.size + 1).first_where(at => has_at(order, piece.passage, at))
      is some(start) {
    spec begun = played.size - start
    prove if begun >= piece.passage.size { has_at(played, piece.passage, start) }
  }
}

proof fn finishing_the_passage(piece: Piece, played: [Size], order: [Size], heard: Int) {
  require is_candidate(piece, played, order) and has_at(order, piece.passage, played.size - heard)
  require 1 <= heard < piece.passage.size
  claim played[played.size - heard..] == piece.passage[..heard]
  claim continues(piece, played + piece.passage[heard..], order)

  spec start = played.size - heard
  prove has_at(played + piece.passage[heard..], piece.passage, start)
}

// ## Every route is a list of moves

// The moves that play `order[at..]`, if the passage begins at `start`. That's -1 if it's not to
// come.
spec fn moves_of(piece: Piece, order: [Size], at: Int, start: Int) -> [Move] {
  claim result.size <= max(order.size - at, 0)
  decreases order.size - at

  if at < 0 or at >= order.size { return [] }
  if at == start and 0 < piece.passage.size <= order.size - at {
    return [Move.passage] + moves_of(piece, order, at + piece.passage.size, -1)
  }

  [Move.section(order[at])] + moves_of(piece, order, at + 1, start)
}

proof fn moves_play_the_route(piece: Piece, order: [Size], at: Int, start: Int) {
  require playable(piece.score, order) and 1 <= at <= order.size
  require start == -1
    or (start >= at and piece.passage.size > 0 and has_at(order, piece.passage, start))
  claim leads_to_ending(piece, order[at - 1], start == -1, moves_of(piece, order, at, start))
  claim time_of(piece, moves_of(piece, order, at, start)) == total_length(piece.score, order[at..])
  claim every index: Int {
    plays_of(moves_of(piece, order, at, start), index)
      == order[at..].count(each => each == index)
        - if start == -1 { 0 } else { piece.passage.count(each => each == index) }
  }

  decreases order.size - at

  if at < order.size {
    spec moves = moves_of(piece, order, at, start)
    prove approved(piece.score, order[at - 1], order[at])
    first_move(piece, moves)
    if at == start {
      spec next = at + piece.passage.size
      moves_play_the_route(piece, order, next, -1)
    } else {
      moves_play_the_route(piece, order, at + 1, start)
    }
  }
}

// The passage begins at `start`, which is after `played`, or is -1 if it has been heard.
spec fn is_start(piece: Piece, played: [Size], order: [Size], start: Int) -> Bool {
  if includes(played, piece.passage) { return start == -1 }
  start >= played.size and piece.passage.size > 0 and has_at(order, piece.passage, start)
}

proof fn has_a_start(piece: Piece, played: [Size], order: [Size]) {
  require continues(piece, played, order)
  claim any start in -1..=order.size { is_start(piece, played, order, start) }
}

proof fn moves_finish(piece: Piece, played: [Size], order: [Size], start: Int) {
  require playable(piece.score, order) and played.is_prefix_of(order) and played.size > 0
  require is_start(piece, played, order, start)

  spec moves = moves_of(piece, order, played.size, start)
  claim leads_to_ending(piece, played[played.size - 1], start == -1, moves)
  claim total_length(piece.score, played) + time_of(piece, moves)
    == total_length(piece.score, order)
  claim every index in 0..piece.score.sections.size {
    0 <= plays_of(moves, index) <= spare_after(piece, played, index)
  }

  moves_play_the_route(piece, order, played.size, start)
  prove order == played + order[played.size..]
}

proof fn plays_suffice(piece: Piece, played: [Size], order: [Size]) {
  require continues(piece, played, order) and played.size > 0
  claim every index in 0..piece.score.sections.size { spare_after(piece, played, index) >= 0 }

  prove every start in -1..=order.size {
    if is_start(piece, played, order, start) {
      every index in 0..piece.score.sections.size { spare_after(piece, played, index) >= 0 }
    }
  } by {
    moves_finish(piece, played, order, start)
  }
}

proof fn no_route_is_hopeless(
  piece: Piece,
  played: [Size],
  position: Position,
  order: [Size],
  shortest: Int,
  longest: Int,
) {
  require continues(piece, played, order) and played.size > 0
  require is_position(piece, position) and is_after(piece, played, position)
  require is_hopeless(piece, position, shortest, longest) and order.size <= 1 << 48
  claim not (shortest <= total_length(piece.score, order) <= longest)

  has_a_start(piece, played, order)
  prove every start in -1..=order.size {
    if is_start(piece, played, order, start) {
      not (shortest <= total_length(piece.score, order) <= longest)
    }
  } by {
    moves_finish(piece, played, order, start)
  }
}
