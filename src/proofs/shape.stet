// Why a piece's placements are all the ways to put it on the board, each listed once.
part of shape

spec fn Pose.slide(down: Int, across: Int) -> Pose {
  Pose { turns: 0, is_flipped: false, down, across }
}

spec fn Pose.slid(self, down: Int, across: Int) -> Pose {
  Pose { turns: @turns, is_flipped: @is_flipped, down: @down + down, across: @across + across }
}

spec fn Shape.slide_to(self, anchor: Cell) -> Pose {
  Pose.slide(anchor.row - @cells[0].row, anchor.column - @cells[0].column)
}

spec fn is_in_reading_order(cells: [Cell]) -> Bool {
  every j in 0..cells.size {
    every i in 0..j { cells[i] < cells[j] }
  }
}

spec fn touches_the_edges(cells: [Cell]) -> Bool {
  (every cell in cells { cell.row >= 0 and cell.column >= 0 })
    and (any cell in cells { cell.row == 0 })
    and (any cell in cells { cell.column == 0 })
}

spec fn have_same_members(a: [Cell], b: [Cell]) -> Bool {
  (every cell in a { b.has(cell) }) and every cell in b { a.has(cell) }
}

spec fn is_image(cells: [Cell], pose: Pose, image: [Cell]) -> Bool {
  (every cell in cells {
    any moved in image { pose.move(cell) == (moved.row, moved.column) }
  })
    and every moved in image {
      any cell in cells { pose.move(cell) == (moved.row, moved.column) }
    }
}

spec fn is_turned(cells: [Cell], turns: Int, is_flipped: Bool, image: [Cell]) -> Bool {
  any pose: Pose {
    pose.turns == turns and pose.is_flipped == is_flipped and is_image(cells, pose, image)
  }
}

// These are the orientations that take fewer than this many turns.
spec fn has_orientations(ways: [Shape], piece: Shape, turn_count: Int) -> Bool {
  (every way in ways {
    any pose: Pose { is_image(piece.cells, pose, way.cells) }
  })
    and every turns in 0..turn_count {
      (any way in ways { is_turned(piece.cells, turns, false, way.cells) })
        and any way in ways { is_turned(piece.cells, turns, true, way.cells) }
    }
}

proof fn is_its_own_image(cells: [Cell]) {
  claim is_turned(cells, 0, false, cells)

  prove is_image(cells, Pose.slide(0, 0), cells)
}

proof fn same_members(cells: [Cell], pose: Pose, image: [Cell], reordered: [Cell]) {
  require is_image(cells, pose, image), have_same_members(image, reordered)
  claim is_image(cells, pose, reordered)
}

// `both` does what `first` and then `second` do.
spec fn is_composed(first: Pose, second: Pose, both: Pose) -> Bool {
  every cell: Cell {
    every moved: Cell {
      if first.move(cell) == (moved.row, moved.column) { second.move(moved) == both.move(cell) }
    }
  }
}

proof fn composing(a: [Cell], b: [Cell], c: [Cell], first: Pose, second: Pose, both: Pose) {
  require is_image(a, first, b), is_image(b, second, c), is_composed(first, second, both)
  claim is_image(a, both, c) and is_turned(a, both.turns, both.is_flipped, c)
}

proof fn sliding(a: [Cell], first: Pose, b: [Cell], c: [Cell]) {
  require is_image(a, first, b), is_turned(b, 0, false, c)
  claim is_turned(a, first.turns, first.is_flipped, c)

  prove every second: Pose {
    if second.turns == 0 and not second.is_flipped and is_image(b, second, c) {
      is_turned(a, first.turns, first.is_flipped, c)
    }
  } by {
    composing(a, b, c, first, second, first.slid(second.down, second.across))
  }
}

proof fn flipping(a: [Cell], turns: Int, b: [Cell], c: [Cell]) {
  require is_turned(a, turns, false, b), is_turned(b, 0, true, c)
  claim is_turned(a, turns, true, c)

  prove every first: Pose {
    every second: Pose {
      if first.turns == turns
          and not first.is_flipped
          and is_image(a, first, b)
          and second.turns == 0
          and second.is_flipped
          and is_image(b, second, c) {
        is_turned(a, turns, true, c)
      }
    }
  } by {
    both = Pose {
      turns,
      is_flipped: true,
      down: second.down + first.down,
      across: second.across - first.across,
    }

    composing(a, b, c, first, second, both)
  }
}

proof fn turning(a: [Cell], turns: Int, b: [Cell], c: [Cell]) {
  require turns < 3, is_turned(a, turns, false, b), is_turned(b, 1, false, c)
  claim is_turned(a, turns + 1, false, c)

  prove every first: Pose {
    every second: Pose {
      if first.turns == turns
          and not first.is_flipped
          and is_image(a, first, b)
          and second.turns == 1
          and not second.is_flipped
          and is_image(b, second, c) {
        is_turned(a, turns + 1, false, c)
      }
    }
  } by {
    both = Pose {
      turns: turns + 1,
      is_flipped: false,
      down: second.down + first.across,
      across: second.across - first.down,
    }

    composing(a, b, c, first, second, both)
  }
}

proof fn one_more_cell(cells: [Cell], cell: Cell, pose: Pose, squares: Squares, place: Int) {
  require lies_on(cells, pose, squares), 0 <= place < 64, board.place_at(pose.move(cell)) == place
  claim lies_on(cells + [cell], pose, squares | u64(u64(1) << place))
}

proof fn a_pose_has_one_placement(cells: [Cell], pose: Pose, a: Squares, b: Squares) {
  require lies_on(cells, pose, a), lies_on(cells, pose, b)
  claim a == b
}

spec fn is_placed(way: Shape, anchor: Int, squares: Squares) -> Bool {
  0 <= anchor < board.square_count
    and lies_on(way.cells, way.slide_to(board.cell_of(anchor)), squares)
}

// These are the placements of the first few orientations, and of the next on the first few anchors.
spec fn lists_placements(
  found: [Squares],
  ways: [Shape],
  way_count: Int,
  anchor_count: Int,
) -> Bool {
  (every squares in found {
    any i, way in ways {
      any anchor in 0..board.square_count {
        (i < way_count or (i == way_count and anchor < anchor_count))
          and is_placed(way, anchor, squares)
      }
    }
  })
    and every i, way in ways {
      every anchor in 0..board.square_count {
        every squares: Squares {
          if (i < way_count or (i == way_count and anchor < anchor_count))
              and is_placed(way, anchor, squares) {
            found.has(squares)
          }
        }
      }
    }
}

proof fn a_placement_is_new(
  found: [Squares],
  ways: [Shape],
  at: Int,
  anchor: Int,
  squares: Squares,
) {
  require 0 <= at < ways.size, has_no_repeats(ways), lists_placements(found, ways, at, anchor)
  require is_placed(ways[at], anchor, squares)
  claim not found.has(squares)

  prove every i in 0..ways.size {
    every other in 0..board.square_count {
      if is_placed(ways[i], other, squares) { ways[i] == ways[at] and other == anchor }
    }
  } by {
    squares_tell_the_pose(
      ways[i],
      ways[i].slide_to(board.cell_of(other)),
      ways[at],
      ways[at].slide_to(board.cell_of(anchor)),
      squares,
    )
  }
}

proof fn squares_tell_the_pose(a: Shape, a_pose: Pose, b: Shape, b_pose: Pose, squares: Squares) {
  require a_pose.turns == 0, b_pose.turns == 0, not a_pose.is_flipped, not b_pose.is_flipped
  require lies_on(a.cells, a_pose, squares), lies_on(b.cells, b_pose, squares)
  claim a == b and a_pose == b_pose

  cells_have_twins(a.cells, a_pose, b.cells, b_pose, squares)
  cells_have_twins(b.cells, b_pose, a.cells, a_pose, squares)
  prove a_pose.down == b_pose.down and a_pose.across == b_pose.across
  same_members_sorted(a.cells, b.cells, (x, y) => x < y)
}

proof fn cells_have_twins(a: [Cell], a_pose: Pose, b: [Cell], b_pose: Pose, squares: Squares) {
  require lies_on(a, a_pose, squares), lies_on(b, b_pose, squares)
  claim every cell in a {
    any twin in b { a_pose.move(cell) == b_pose.move(twin) }
  } by {
    prove has_bit(squares, board.place_at(a_pose.move(cell)))
  }
}

proof fn images_lie_alike(
  cells: [Cell],
  pose: Pose,
  image: [Cell],
  down: Int,
  across: Int,
  squares: Squares,
) {
  require is_image(cells, pose, image)
  claim lies_on(image, Pose.slide(down, across), squares)
    == lies_on(cells, pose.slid(down, across), squares)

  (slide, both) = (Pose.slide(down, across), pose.slid(down, across))
  prove every cell in cells {
    any moved in image { both.move(cell) == slide.move(moved) }
  }

  prove every moved in image {
    any cell in cells { both.move(cell) == slide.move(moved) }
  }
}

proof fn all_placements_are_listed(found: [Squares], ways: [Shape], piece: Shape) {
  require has_orientations(ways, piece, 4), lists_placements(found, ways, ways.size, 0)
  claim every squares: Squares { found.has(squares) == piece.can_cover(squares) }
  claim every squares in found { squares & ~board.all_squares == 0 }

  prove every way in ways {
    every anchor in 0..board.square_count {
      every squares: Squares {
        if is_placed(way, anchor, squares) {
          piece.can_cover(squares) and squares & ~board.all_squares == 0
        }
      }
    }
  } by {
    a_placement_is_the_pieces(piece, way, anchor, squares)
  }

  prove every squares: Squares {
    every pose: Pose {
      if lies_on(piece.cells, pose, squares) { found.has(squares) }
    }
  } by {
    if ways.first_where(way => is_turned(piece.cells, pose.turns, pose.is_flipped, way.cells))
        is some(way) {
      a_pose_has_an_anchor(piece, pose, way, squares)
    }
  }
}

proof fn a_placement_is_the_pieces(piece: Shape, way: Shape, anchor: Int, squares: Squares) {
  require is_placed(way, anchor, squares), any pose: Pose { is_image(piece.cells, pose, way.cells) }
  claim piece.can_cover(squares) and squares & ~board.all_squares == 0

  slide = way.slide_to(board.cell_of(anchor))
  prove every pose: Pose {
    if is_image(piece.cells, pose, way.cells) { piece.can_cover(squares) }
  } by {
    images_lie_alike(piece.cells, pose, way.cells, slide.down, slide.across, squares)
  }
}

proof fn a_pose_has_an_anchor(piece: Shape, pose: Pose, way: Shape, squares: Squares) {
  require lies_on(piece.cells, pose, squares),
    is_turned(piece.cells, pose.turns, pose.is_flipped, way.cells)
  claim any anchor in 0..board.square_count { is_placed(way, anchor, squares) }

  prove every first: Pose {
    if first.turns == pose.turns
        and first.is_flipped == pose.is_flipped
        and is_image(piece.cells, first, way.cells) {
      any anchor in 0..board.square_count { is_placed(way, anchor, squares) }
    }
  } by {
    (down, across) = (pose.down - first.down, pose.across - first.across)
    images_lie_alike(piece.cells, first, way.cells, down, across, squares)
    prove first.slid(down, across) == pose
    (row, column) = Pose.slide(down, across).move(way.cells[0])
    anchor = if row < 2 { 6 * row + column } else { 7 * row + column - 2 }
    prove way.slide_to(board.cell_of(anchor)) == Pose.slide(down, across)
  }
}
