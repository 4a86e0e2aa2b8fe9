// A looser search, in which sections of one length draw on a single pool of spare plays. What it
// can't finish, the real search can't either.
//
// Variations over a ground bass can be chosen in millions of ways that all take the same time. Here
// those are one position, so a time that none of them fits is soon ruled out.
part proofs/pools

import ./positions {
  Move, Piece, Position, finishes, is_hopeless, is_position, leads_to_ending, time_of,
}
import ./rules

// A position whose spare plays are counted by pool, and not by section.
data Pooled { current: Size, has_heard_passage: Bool, elapsed: Int, spare_plays: List<u16> }

pub type Pools {
  // A pool has the index of its first section.
  pool_of: List<Size>,
  // These stay true from one call to the next, as long as the range of lengths only narrows.
  dead_ends: Set<Pooled> = Set(),
  work: Int = 0,
}

// Endings are kept apart, or the play of one that's passed over could be spent on an interlude.
pub fn Pools.new(piece: Piece) -> Pools {
  claim every shortest: Int {
    every longest: Int { result.is_sound(piece, shortest, longest) }
  }

  kinds = piece.score.sections.map(section => (section.length(), section.is_ending))
  Pools { pool_of: kinds.map(kind => kinds.find(kind) else panic("it's one of them")) }
}

// False only if no route through the position has a length in this range.
//
// Pooling is no help with some scores, so it does at most half as much work as the real search has.
// That comes in bursts, since it learns little from a look that's cut short.
pub fn Pools.may_finish(
  edit self,
  piece: Piece,
  position: Position,
  shortest: Int,
  longest: Int,
  search_work: Int,
) -> Bool {
  proved require @is_sound(piece, shortest, longest) and is_position(piece, position)
  claim @is_sound(piece, shortest, longest)
  claim result or is_hopeless(piece, position, shortest, longest)

  if @work > search_work / 4 { return true }
  @explore(piece, pooled(piece, @pool_of, position), shortest, longest, work_limit: search_work / 2)
}

fn pooled(piece: Piece, pool_of: [Size], position: Position) -> Pooled {
  proved require is_position(piece, position) and are_pools(piece, pool_of)
  claim is_pooled(piece, result) and result.elapsed == position.elapsed
  claim every moves: List<Move> {
    if finishes(piece, position, moves) { finishes_pooled(piece, pool_of, result, moves) }
  }

  var spare_plays = List.filled(pool_of.size, u16(0))
  for index, plays in position.spare_plays {
    invariant every moves: List<Move> {
      if finishes(piece, position, moves) {
        every pool, spare in spare_plays { drawn_below(pool_of, moves, pool, index) <= spare }
      }
    }

    spare_plays[pool_of[index]] += plays
  }

  Pooled {
    current: position.current,
    has_heard_passage: position.has_heard_passage,
    elapsed: position.elapsed,
    spare_plays,
  }
}

// Also returns true if the work reaches its limit.
// allow(may-not-terminate): each move uses a spare play or the passage.
fn Pools.explore(
  edit self,
  piece: Piece,
  from: Pooled,
  shortest: Int,
  longest: Int,
  work_limit: Int,
) -> Bool {
  proved require @is_sound(piece, shortest, longest) and is_pooled(piece, from)
  claim @is_sound(piece, shortest, longest) and @pool_of == old @pool_of
  claim result or is_dead_end(piece, @pool_of, from, shortest, longest)

  if from.elapsed > longest or @dead_ends.has(from) { return false }
  may_stop = from.has_heard_passage and piece.score.sections[from.current].is_ending
  if (may_stop and from.elapsed >= shortest) or @work >= work_limit { return true }

  // The fixed part limits how many dead ends are kept in memory.
  moves = moves_from(piece, @pool_of, from)
  @work += 400 + 10 * moves.size
  for at, move in moves {
    invariant every way: List<Move> {
      if finishes_pooled(piece, @pool_of, from, way)
          and (way.is_empty() or moves[..at].has(way[0])) {
        not (shortest <= from.elapsed + time_of(piece, way) <= longest)
      }
    }

    to = after(piece, @pool_of, from, move)
    if @explore(piece, to, shortest, longest, work_limit) { return true }
  }

  @dead_ends.add(from)
  false
}

fn moves_from(piece: Piece, pool_of: [Size], from: Pooled) -> List<Move> {
  proved require are_pools(piece, pool_of) and is_pooled(piece, from)
  claim every way: List<Move> {
    if finishes_pooled(piece, pool_of, from, way) and way.size > 0 { result.has(way[0]) }
  }

  joins = piece.score.successors[from.current]
  var moves = List<Move>()
  if not from.has_heard_passage and joins.has(piece.passage[0]) { moves.push(:passage) }
  for at, next in joins {
    invariant every done in joins[..at] {
      from.spare_plays[pool_of[done]] == 0 or moves.has(:section(done))
    }

    if from.spare_plays[pool_of[next]] > 0 { moves.push(:section(next)) }
  }

  moves
}

fn after(piece: Piece, pool_of: [Size], from: Pooled, move: Move) -> Pooled {
  proved require are_pools(piece, pool_of) and is_pooled(piece, from)
  claim is_pooled(piece, result)
  claim every way: List<Move> {
    if finishes_pooled(piece, pool_of, from, way) and way.size > 0 and way[0] == move {
      finishes_pooled(piece, pool_of, result, way[1..])
        and result.elapsed + time_of(piece, way[1..]) == from.elapsed + time_of(piece, way)
    }
  }

  var to = copy from
  match move {
    :section(next) => {
      to.current = next
      to.elapsed += piece.score.sections[next].length()
      to.spare_plays[pool_of[next]] -= 1
    }
    :passage => {
      to.current = piece.passage[piece.passage.size - 1]
      to.elapsed += rules.length_of(piece.score, piece.passage)
      to.has_heard_passage = true
    }
  }

  to
}
