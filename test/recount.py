#!/usr/bin/env python3
"""Reads what $PROGRAM prints, as a woodworker would, and checks all of it with a search of its own."""
import datetime
import functools
import os
import re
import subprocess

YEAR = [datetime.date(2028, 1, 1) + datetime.timedelta(days) for days in range(366)]


def read_drawing(drawing):
    """Returns the cells that have each label."""
    cells = {}
    for row, line in enumerate(drawing.splitlines()[1::2]):
        for column in range(len(line) // 4):
            label = line[4 * column + 1 : 4 * column + 4].strip()
            if label:
                cells.setdefault(label, set()).add((row, column))
    return cells


def placements(piece, board):
    found = set()
    for turn in range(8):
        piece = [(x, y) if turn == 4 else (x, -y) for y, x in piece]
        first_y, first_x = piece[0]
        for row, column in board:
            cells = frozenset((y - first_y + row, x - first_x + column) for y, x in piece)
            if cells <= board:
                found.add(cells)
    return found


def mask(cells):
    return sum(1 << (7 * row + column) for row, column in cells)


def check(seed, *options):
    """Returns how many dates have the fewest solutions."""
    command = [os.environ["PROGRAM"], "--seed", str(seed), *options]
    printed = subprocess.run(command, check=True, capture_output=True, encoding="utf-8").stdout
    labels, pieces, solution = map(read_drawing, re.split(r"(?m)^(?:[A-Z].*\n)+", printed)[2:])
    board = set().union(*labels.values())
    ways = {name: placements(cells, board) for name, cells in pieces.items()}

    # The moves are listed by the first cell that they cover.
    moves = {}
    for index, name in enumerate(ways):
        for bits in map(mask, ways[name]):
            moves.setdefault(bits & -bits, []).append(bits | 1 << (49 + index))

    @functools.cache
    def count(left):
        if left == 0:
            return 1
        return sum(count(left ^ move) for move in moves.get(left & -left, []) if move & left == move)

    def showing(date):
        return {label: labels[label] for label in (f"{date:%b}", str(date.day))}

    unused = ((1 << len(pieces)) - 1) << 49
    counts = {date: count(unused | mask(board.difference(*showing(date).values()))) for date in YEAR}
    fewest, cruellest = min((solutions, date) for date, solutions in counts.items())
    assert fewest > 0
    assert f"have {sum(counts.values()):,} solutions in all" in printed
    assert f"The cruellest day is {cruellest:%B} {cruellest.day}, with {fewest} solution" in printed

    assert set().union(*solution.values()) == board
    assert all(solution.pop(name) in ways[name] for name in pieces)
    assert solution == showing(cruellest)
    return list(counts.values()).count(fewest)


if __name__ == "__main__":
    check(7)
    assert check(2) == 3, "three dates tie for the fewest solutions"
    check(9, "--kindest", "18")
