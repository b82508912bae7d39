// How much of a solution to give away.
import ./board { Squares }
import ./columns { max_pieces }
import ./painting { Layout, has_in_place }

// How many pieces to show, besides those that stay on the board.
pub type Hint = Int where 0 <= it <= max_pieces

// Returns the staying pieces, and the first few others by letter.
pub fn shown(solution: [Squares], staying: [Squares], more: Hint) -> Layout {
  require solution.size == staying.size

  // Nothing is shown that isn't in the solution, and no staying piece is left out.
  claim has_in_place(solution, result)
  claim if has_in_place(solution, staying) { has_in_place(result, staying) }

  // The largest hint is the whole solution.
  claim if solution.size <= more { result == solution }

  List.filled_by(solution.size, piece => {
    is_shown = staying[piece] != 0 or staying[..piece].count(squares => squares == 0) < more
    if is_shown { solution[piece] } else { 0 }
  })
}

pub proof fn a_bigger_hint_only_adds(
  solution: [Squares],
  staying: [Squares],
  smaller: Hint,
  bigger: Hint,
) {
  require solution.size == staying.size, smaller <= bigger
  claim has_in_place(shown(solution, staying, bigger), shown(solution, staying, smaller))
}
