// Finds the route whose length is closest to a target, by a depth-first search.
import ./outlook { Outlook, forget_unreachable, may_end_within }
import ./positions { Piece, Position }

// The lengths that a route may have, and the one that it should have.
pub data Goal {
  target: Int,
  shortest: Int,
  longest: Int,
  // The search stops at the first route that misses the target by no more than this.
  close_enough: Int = 0,
}

pub data Found {
  order: List<Size>?,
  // False if the budget ran out, so that a closer route, or the only one, may have been missed.
  is_complete: Bool,
}

// How much more a request may search. The problem is NP-hard, so some scores need a limit. It
// counts the joins that are looked at, and not time, so that a question always gets the same
// answer. The default takes about a second.
pub data Budget { work: Int = 300_000_000 }

type Search {
  // Its `shortest` and `longest` close in on the target as routes are found.
  goal: Goal,
  work_limit: Int,
  work: Int = 0,
  best: List<Size>? = none,
  // No route that's better than the best goes through any of these.
  explored: Set<Position> = Set(),
  is_complete: Bool = true,
}

// Returns the best route that begins with `played`.
pub fn closest(piece: Piece, played: [Size], goal: Goal, edit budget: Budget) -> Found {
  var search = Search { goal, work_limit: budget.work }

  // If the passage may have begun already, one way on is to finish it.
  for heard in 1..min(piece.passage.size, played.size + 1) {
    if played[played.size - heard..] == piece.passage[..heard] {
      search.start_from(piece, played + piece.passage[heard..])
    }
  }

  search.start_from(piece, played)
  budget.work -= search.work
  Found { order: search.best, is_complete: search.is_complete }
}

fn Search.start_from(edit self, piece: Piece, played: [Size]) {
  var order = copy played
  if piece.position_after(played) is some(position) { @explore(piece, position, edit order) }
}

// Tries every way on from the position that `order` has led to.
fn Search.explore(edit self, piece: Piece, take position: Position, edit order: List<Size>) {
  if piece.may_stop(position) { @consider(order, position.elapsed) }
  if @goal.shortest > @goal.longest or position.elapsed >= @goal.longest { return }
  if @work >= @work_limit {
    @is_complete = false
    return
  }

  @work += work_per_position(piece)
  forget_unreachable(piece, edit position)
  if @explored.has(position) { return }
  if not may_end_within(piece, position, @goal.shortest, @goal.longest) { return }
  ahead = Outlook(piece, position, edit @work)
  if not (ahead.earliest_end(position) is some(end) and end <= @goal.longest) { return }

  // Moves that are sure to overrun the target come last, with the worst of them at the end.
  var moves = piece.moves(position)
  moves.sort_by_int(move => {
    max(ahead.earliest_end(piece.after(position, move)) else Int.max_value(), @goal.target)
  })

  size = order.size
  for move in moves {
    match move {
      :section(next) => order.push(next)
      :passage => order.extend(piece.passage)
    }

    @explore(piece, piece.after(position, move), edit order)
    order.truncate(size)
  }

  @explored.add(position)
}

// Apart from its outlook. The fixed part also limits how many positions are kept in memory.
fn work_per_position(piece: Piece) -> Int {
  150 + piece.score.successors.sum(joins => 1 + joins.size)
}

// Keeps the route if it's the closest yet. From then on, only a closer one will do.
fn Search.consider(edit self, order: [Size], length: Int) {
  if not (@goal.shortest <= length <= @goal.longest) { return }
  @best = copy order
  miss = (length - @goal.target).abs()
  to_beat = if miss <= @goal.close_enough { 0 } else { miss }
  @goal.shortest = max(@goal.shortest, @goal.target - to_beat + 1)
  @goal.longest = min(@goal.longest, @goal.target + to_beat - 1)
}
