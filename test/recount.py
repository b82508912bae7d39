#!/usr/bin/env python3
"""Reads what $PROGRAM prints, as a woodworker would, and checks all of it with a search of its own."""
import functools

from helpers import YEAR, mask, read_report, run


def check(seed, *options):
    """Returns how many dates have the fewest solutions."""
    printed = run("--seed", seed, *options)
    board, labels, ways, solution = read_report(printed)

    # The moves are listed by the first cell that they cover.
    moves = {}
    for index, name in enumerate(ways):
        for bits in map(mask, ways[name]):
            moves.setdefault(bits & -bits, []).append(bits | 1 << (49 + index))

    @functools.cache
    def count(left):
        if left == 0:
            return 1
        return sum(count(left ^ move) for move in moves.get(left & -left, []) if move & left == move)

    def showing(date):
        return {label: labels[label] for label in (f"{date:%b}", str(date.day))}

    unused = ((1 << len(ways)) - 1) << 49
    counts = {date: count(unused | mask(board.difference(*showing(date).values()))) for date in YEAR}
    fewest, cruellest = min((solutions, date) for date, solutions in counts.items())
    assert fewest > 0
    assert f"have {sum(counts.values()):,} solutions in all" in printed
    assert f"The cruellest day is {cruellest:%B} {cruellest.day}, with {fewest} solution" in printed

    assert set().union(*solution.values()) == board
    assert all(solution.pop(name) in ways[name] for name in ways)
    assert solution == showing(cruellest)
    return list(counts.values()).count(fewest)


if __name__ == "__main__":
    check(7)
    assert check(2) == 3, "three dates tie for the fewest solutions"
    check(9, "--kindest", "18")
