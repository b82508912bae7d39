"""Runs $PROGRAM and reads its drawings, for the scripts that check it with searches of their own."""
import datetime
import os
import re
import subprocess

YEAR = [datetime.date(2028, 1, 1) + datetime.timedelta(days) for days in range(366)]


def run(*args):
    """Returns what the program prints. It has to succeed."""
    command = [os.environ["PROGRAM"], *map(str, args)]
    return subprocess.run(command, check=True, capture_output=True, encoding="utf-8").stdout


def read_report(report):
    """Returns the board's cells and labels, each piece's placements, and the solution that's drawn."""
    labels, pieces, solution = map(read_drawing, re.split(r"(?m)^(?:[A-Z].*\n)+", report)[2:])
    board = set().union(*labels.values())
    ways = {name: placements(cells, board) for name, cells in pieces.items()}
    return board, labels, ways, solution


def read_drawing(drawing):
    """Returns the cells that have each label."""
    cells = {}
    for row, line in enumerate(drawing.splitlines()[1::2]):
        for column in range(len(line) // 4):
            label = line[4 * column + 1 : 4 * column + 4].strip()
            if label:
                cells.setdefault(label, set()).add((row, column))
    return cells


def placements(piece, board):
    found = set()
    for turn in range(8):
        piece = [(x, y) if turn == 4 else (x, -y) for y, x in piece]
        first_y, first_x = piece[0]
        for row, column in board:
            cells = frozenset((y - first_y + row, x - first_x + column) for y, x in piece)
            if cells <= board:
                found.add(cells)
    return found


def mask(cells):
    return sum(1 << (7 * row + column) for row, column in cells)
