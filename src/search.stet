// Finds the route whose length is closest to a target, by a depth-first search.
part proofs/search

import random
import ./outlook { Outlook, forget_unreachable, may_end_within }
import ./pools { Pools }
import ./positions {
  Move, Piece, Position, finishes, first_move, has_reached, is_after, is_hopeless, is_joined,
  is_legal, is_position, leads_to_ending, plays_of, spare_after, time_of,
}
import ./rules { approved, includes, playable, total_length, under_way }

// The lengths that a route may have, and the one that it should have.
pub data Goal {
  target: Int,
  shortest: Int,
  longest: Int,
  // The search stops at the first route that misses the target by no more than this.
  close_enough: Int = 0,
}

pub data Found {
  order: List<Size>?,
  // False if the budget ran out, so that a closer route, or the only one, may have been missed.
  is_complete: Bool,
}

// How much more a request may search. The problem is NP-hard, so some scores need a limit. It
// counts the joins that are looked at, and not time, so that a question always gets the same
// answer. The default takes about a second.
pub data Budget { work: Int = 300_000_000 }

type Search {
  goal: Goal,
  // Only a route that misses the target by no more than this is wanted. It falls as they're found.
  max_miss: Int,
  work_limit: Int,
  pools: Pools,
  work: Int = 0,
  best: List<Size>? = none,
  // No wanted route goes through any of these.
  explored: Set<Position> = Set(),
  is_complete: Bool = true,
  attempt: Attempt = Attempt {},
}

// One early choice can lead to more dead ends than the budget covers. So an attempt that meets many
// is abandoned, and the next tries the joins in another order. It skips what's been explored.
data Attempt {
  // The first attempt keeps to the arranger's order, and has room for most searches to finish.
  max_explored: Int = 1_000,
  shuffler: random.Rng? = none,
  is_abandoned: Bool = false,
}

// A deeper attempt is allowed more, so that getting back to that depth is a small part of the work.
fn Search.is_stuck(self, depth: Size) -> Bool {
  @explored.size > @attempt.max_explored + 16 * depth
}

fn Search.shortest(self) -> Int { max(@goal.shortest, @goal.target - @max_miss) }
fn Search.longest(self) -> Int { min(@goal.longest, @goal.target + @max_miss) }

// Returns the best route that begins with `played`.
pub fn closest(piece: Piece, played: [Size], goal: Goal, edit budget: Budget) -> Found {
  proved require under_way(piece.score, played)

  // What it finds keeps the rules.
  claim if result.order is some(best) {
    is_candidate(piece, played, best)
      and goal.shortest <= total_length(piece.score, best) <= goal.longest
  }

  // It only gives up when the budget is spent, and never adds to the budget.
  claim (result.is_complete or budget.work <= 0) and budget.work <= old budget.work

  // A complete search finds a route whenever there's one, and no other is closer.
  claim every order: List<Size> {
    if result.is_complete
        and is_candidate(piece, played, order)
        and goal.shortest <= total_length(piece.score, order) <= goal.longest {
      result.order is some(best)
        and goal.miss(total_length(piece.score, best))
          <= max(goal.miss(total_length(piece.score, order)), goal.close_enough)
    }
  }

  max_miss = max(goal.target - goal.shortest, goal.longest - goal.target)
  var search = Search { goal, max_miss, work_limit: budget.work, pools: Pools(piece) }

  // If the passage may have begun already, one way on is to finish it.
  for heard in 1..min(piece.passage.size, played.size + 1) {
    invariant if search.best is some(best) { played.is_prefix_of(best) }
    invariant every order: List<Size> {
      every begun in 1..heard {
        if is_candidate(piece, played, order)
            and has_at(order, piece.passage, played.size - begun) {
          search.has_ruled_out(total_length(piece.score, order))
        }
      }
    }

    finished = played + piece.passage[heard..]
    prove every order: List<Size> {
      if is_candidate(piece, played, order) and has_at(order, piece.passage, played.size - heard) {
        played[played.size - heard..] == piece.passage[..heard]
          and continues(piece, finished, order)
      }
    } by {
      finishing_the_passage(piece, played, order, heard)
    }

    if played[played.size - heard..] == piece.passage[..heard] {
      search.start_from(piece, finished)
    }
  }

  search.start_from(piece, played)
  prove every order: List<Size> {
    if is_candidate(piece, played, order) { search.has_ruled_out(total_length(piece.score, order)) }
  } by {
    passage_is_somewhere(piece, played, order)
  }

  budget.work -= search.work
  Found { order: search.best, is_complete: search.is_complete }
}

// A whole performance with the passage, which begins with `played`.
pub spec fn is_candidate(piece: Piece, played: [Size], order: [Size]) -> Bool {
  playable(piece.score, order) and includes(order, piece.passage) and played.is_prefix_of(order)
}

pub spec fn Goal.miss(self, length: Int) -> Int { max(length - @target, @target - length) }

fn Search.start_from(edit self, piece: Piece, played: [Size]) {
  proved require @is_sound(piece) and is_joined(piece, played)
  claim @is_sound(piece) and @follows(old self) and @finds_only(old self, played)
  claim every order: List<Size> {
    if continues(piece, played, order) { @has_ruled_out(total_length(piece.score, order)) }
  }

  position = piece.position_after(played) else {
    prove every order: List<Size> { not continues(piece, played, order) } by {
      if continues(piece, played, order) { plays_suffice(piece, played, order) }
    }

    return
  }

  var so_far = copy played
  loop {
    invariant so_far == played

    @explore(piece, position, edit so_far)
    if not @attempt.is_abandoned { break }
    @attempt = Attempt { max_explored: @explored.size, shuffler: random.new(@explored.size) }
  }

  prove every order: List<Size> {
    if continues(piece, played, order) { @has_ruled_out(total_length(piece.score, order)) }
  } by {
    if @is_complete {
      no_route_is_hopeless(piece, played, position, order, @shortest(), @longest())
    }
  }
}

// Tries every way on from the position that `order` has led to.
// allow(may-not-terminate): each move uses a spare play or the passage, so it goes 1,024 deep at most.
fn Search.explore(edit self, piece: Piece, take position: Position, edit order: List<Size>) {
  proved require @is_sound(piece) and is_position(piece, position)
  proved require position.elapsed == total_length(piece.score, order)
  proved require has_reached(piece, order, position)
  claim @is_sound(piece) and @follows(old self) and order == old order
  claim @finds_only(old self, order)
  claim if @is_complete and not @attempt.is_abandoned {
    is_hopeless(piece, old position, @shortest(), @longest())
  }

  prove if position.has_heard_passage and piece.score.sections[position.current].is_ending {
    playable(piece.score, order) and includes(order, piece.passage)
  } by {
    positions.reached_is_under_way(piece, order, position)
  }

  if piece.may_stop(position) { @consider(order, position.elapsed) }
  if @shortest() > @longest() { return }
  if @work >= @work_limit {
    @is_complete = false
    return
  }

  if @is_stuck(depth: order.size) {
    @attempt.is_abandoned = true
    return
  }

  @work += work_per_position(piece)
  forget_unreachable(piece, edit position)
  if @explored.has(position) { return }
  if not may_end_within(piece, position, @shortest(), @longest()) { return }
  ahead = Outlook(piece, position, edit @work)
  if not (ahead.earliest_end(position) is some(end) and end <= @longest()) { return }
  if not @pools.may_finish(piece, position, @shortest(), @longest(), @work) { return }

  moves = @attempt.moves(piece, position, ahead, @goal.target)
  prove has_reached(piece, order, position)
  prove every move in moves { is_legal(piece, position, move) }
  size = order.size
  for at, move in moves {
    invariant @is_sound(piece) and @follows(old self) and order == old order
    invariant @finds_only(old self, order)
    invariant every way: List<Move> {
      if finishes(piece, position, way) and (way.is_empty() or moves[..at].has(way[0])) {
        @has_ruled_out(position.elapsed + time_of(piece, way))
      }
    }

    proof positions.a_move_keeps_the_rules(piece, order, position, move)
    match move {
      :section(next) => order.push(next)
      :passage => order.extend(piece.passage)
    }

    @explore(piece, piece.after(position, move), edit order)
    order.truncate(size)
    if @attempt.is_abandoned { return }
  }

  prove if @is_complete { is_hopeless(piece, position, @shortest(), @longest()) }
  @explored.add(position)
}

// Returns every move, in the order to try them.
fn Attempt.moves(
  edit self,
  piece: Piece,
  from: Position,
  ahead: Outlook,
  target: Int,
) -> List<Move> {
  proved require is_position(piece, from)
  claim every move in result { is_legal(piece, from, move) }
  claim every way: List<Move> {
    if finishes(piece, from, way) and way.size > 0 { result.has(way[0]) }
  }

  var moves = piece.moves(from)
  if edit @shuffler is some(rng) { rng.shuffle(edit moves) }

  // Moves that are sure to overrun the target come last, with the worst of them at the end.
  moves.sort_by_int(move => {
    max(ahead.earliest_end(piece.after(from, move)) else Int.max_value(), target)
  })

  moves
}

// Apart from its outlook. The fixed part also limits how many positions are kept in memory.
fn work_per_position(piece: Piece) -> Int {
  claim result > 0

  150 + piece.score.successors.sum(joins => 1 + joins.size)
}

// Keeps the route if it's the closest yet. From then on, only a closer one will do.
fn Search.consider(edit self, order: [Size], length: Int) {
  if not (@shortest() <= length <= @longest()) { return }
  @best = copy order
  miss = (length - @goal.target).abs()
  @max_miss = if miss <= @goal.close_enough { -1 } else { miss - 1 }
}
