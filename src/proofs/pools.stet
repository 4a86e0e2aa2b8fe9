// Why pooling rules out no route. It holds however the sections are divided into pools.
part of pools

pub spec fn Pools.is_sound(self, piece: Piece, shortest: Int, longest: Int) -> Bool {
  are_pools(piece, @pool_of)
    and every from in @dead_ends { is_dead_end(piece, @pool_of, from, shortest, longest) }
}

spec fn are_pools(piece: Piece, pool_of: [Size]) -> Bool {
  pool_of.size == piece.score.sections.size and every pool in pool_of { pool < pool_of.size }
}

spec fn is_pooled(piece: Piece, position: Pooled) -> Bool {
  position.current < piece.score.sections.size
    and position.spare_plays.size == piece.score.sections.size
    and (position.has_heard_passage or piece.passage.size > 0)
}

spec fn is_dead_end(
  piece: Piece,
  pool_of: [Size],
  from: Pooled,
  shortest: Int,
  longest: Int,
) -> Bool {
  opaque
  every moves: List<Move> {
    if finishes_pooled(piece, pool_of, from, moves) {
      not (shortest <= from.elapsed + time_of(piece, moves) <= longest)
    }
  }
}

spec fn finishes_pooled(piece: Piece, pool_of: [Size], from: Pooled, moves: [Move]) -> Bool {
  leads_to_ending(piece, from.current, from.has_heard_passage, moves)
    and every pool, spare in from.spare_plays {
      drawn_below(pool_of, moves, pool, pool_of.size) <= spare
    }
}

// How many plays the moves draw from the pool, counting only the sections before `end`.
spec fn drawn_below(pool_of: [Size], moves: [Move], pool: Int, end: Int) -> Int {
  moves.count(move => move is :section(index) and index < end and pool_of.get(index) == pool)
}
