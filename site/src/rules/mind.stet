// What the octopus has learned, and what it would think of trying next.
import random
import ./pieces { Move, Piece }
import ./puzzle { Puzzle, has_piece }

pub type Mind {
  pub readonly known: List<Move>,
  pub readonly ruled_out: List<(Piece, Move)>,
  instincts: List<Move>,  // Every move, in the order that they occur to this octopus.
}
  // Every move will occur to it, and it never rules out the one that works.
  claim every move: Move { @instincts.has(move) }
  claim every piece: Piece { not @ruled_out.has((piece, piece.move)) }

// Each seed gives a slightly different animal.
pub fn Mind.new(seed: Int, known: List<Move> = [:pull]) -> Mind {
  claim result.known == known and result.ruled_out.is_empty()

  var rng = random.new(seed)
  var ranked = List<(Int, Move)>()
  for move in Move.all { ranked.push((move.awkwardness + rng.below(3), move)) }
  ranked.sort_by(((rank, _)) => rank)

  Mind { known, ruled_out: [], instincts: ranked.map(((_, move)) => move) }
}

pub fn Mind.knows(self, move: Move) -> Bool { @known.has(move) }

// Whether it knows the move for each of a puzzle's pieces.
pub spec fn knows_all(mind: Mind, puzzle: Puzzle) -> Bool {
  every piece: Piece {
    if has_piece(puzzle, puzzle.layers.size, piece) { mind.knows(piece.move) }
  }
}

// The moves that are still worth trying on a piece, with familiar ones first. This never looks at
// which of them is right.
pub fn Mind.hunches(self, piece: Piece) -> List<Move> {
  claim every move: Move { result.has(move) == not @ruled_out.has((piece, move)) }

  untried = @instincts.filter(move => not @ruled_out.has((piece, move)))
  untried.sorted_by(move => not @knows(move))
}

// How many moves it has ruled out for this kind of piece, in all its attempts so far.
pub fn Mind.count_ruled_out(self, piece: Piece) -> Int {
  @ruled_out.count(((tried, _)) => tried == piece)
}

pub type Lesson = wrong_guess | discovery | nothing_new

// Remembers what came of trying a move on a piece.
pub fn Mind.notice(edit self, piece: Piece, move: Move) -> Lesson {
  // A move is learned only by seeing it work, and is never forgotten.
  claim every other: Move {
    @knows(other) == (old @knows(other) or (other == move and move == piece.move))
  }

  // It rules out just the moves that it has seen fail.
  claim every other: (Piece, Move) {
    @ruled_out.has(other)
      == (old @ruled_out.has(other) or (other == (piece, move) and move != piece.move))
  }

  claim (result == :wrong_guess) == (move != piece.move)
  claim (result == :discovery) == (move == piece.move and not old @knows(move))

  if move != piece.move {
    @ruled_out.push_unique((piece, move))
    return :wrong_guess
  }

  if @knows(move) { return :nothing_new }
  @known.push(move)
  :discovery
}
