// How much of a solution to give away.
import ./board { Squares }
import ./columns { max_pieces }
import ./painting { Layout }

// How many pieces to show, besides those that stay on the board.
pub type Hint = Int where 0 <= it <= max_pieces

// Returns the staying pieces, and the first few others by letter.
pub fn shown(solution: [Squares], staying: [Squares], more: Hint) -> Layout {
  require solution.size == staying.size

  List.filled_by(solution.size, piece => {
    is_shown = staying[piece] != 0 or staying[..piece].count(squares => squares == 0) < more
    if is_shown { solution[piece] } else { 0 }
  })
}
