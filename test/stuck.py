#!/usr/bin/env python3
"""Asks $PROGRAM for help with random boards, and checks each answer with a search of its own."""
import itertools
import random

from helpers import YEAR, mask, read_drawing, read_report, run


def solutions_of(ways, cells):
    """Returns every way to cover the cells, as each piece's cells by its letter."""
    moves = {}
    for name in ways:
        for way in ways[name]:
            moves.setdefault(mask([min(way)]), []).append((mask(way), name, way))

    def finish(left, laid):
        if left == 0:
            yield laid
        for bits, name, way in moves.get(left & -left, []):
            if bits & left == bits and name not in laid:
                yield from finish(left ^ bits, {**laid, name: way})

    return list(finish(mask(cells), {}))


def random_board(rng, ways, solution):
    """Lays some pieces as the solution has them, and others wherever they fit."""
    laid = {}
    for name in rng.sample(sorted(ways), rng.randint(0, 8)):
        taken = set().union(*laid.values())
        wanted = [solution[name]] if rng.random() < 0.5 else sorted(ways[name], key=mask)
        free = [way for way in wanted if not way & taken]
        if free:
            laid[name] = rng.choice(free)
    return laid


def write_board(board, laid):
    marks = {cell: name for name in laid for cell in laid[name]}
    with open("board.txt", "w") as file:
        for _, row in itertools.groupby(sorted(board), lambda cell: cell[0]):
            print(*(marks.get(cell, ".") for cell in row), file=file)


def best_choice(solutions, laid):
    """Returns the letters to take off, and the solutions that keep the rest."""
    for size in range(len(laid) + 1):
        choices = [
            (off, [s for s in solutions if all(s[name] == laid[name] for name in laid.keys() - off)])
            for off in itertools.combinations(sorted(laid), size)
        ]
        off, finishes = min(choices, key=lambda choice: (-len(choice[1]), choice[0]))
        if finishes:
            return off, finishes


def check(seed, board_count):
    rng = random.Random(seed)
    report = run("--seed", seed)
    board, labels, ways, _ = read_report(report)
    date = rng.choice(YEAR)
    solutions = solutions_of(ways, board - labels[f"{date:%b}"] - labels[str(date.day)])

    for _ in range(board_count):
        laid = random_board(rng, ways, rng.choice(solutions))
        write_board(board, laid)
        off, finishes = best_choice(solutions, laid)
        plural = "" if len(solutions) == 1 else "s"
        words = report.splitlines(keepends=True)[0]
        words += f"{date:%B} {date.day} has {len(solutions):,} solution{plural}.\n"
        words += f"Take off: {', '.join(off)}.\n" if off else ""
        words += f"Ways to finish: {len(finishes):,}.\n"

        def drawn_with(*options):
            printed = run("--seed", seed, "--date", f"{date:%m-%d}", "--placed", "board.txt", *options)
            assert printed.startswith(words), (seed, laid, printed, words)
            return read_drawing(printed[len(words) :])

        whole = drawn_with()
        assert {name: whole[name] for name in ways} in finishes

        # A hint on any number of threads is part of that same solution.
        hint = rng.randint(0, 8)
        staying = sorted(laid.keys() - off)
        shown = {name: whole[name] for name in staying + sorted(ways.keys() - staying)[:hint]}
        covered = set().union(*shown.values())
        bare = {label: cells for label, cells in labels.items() if not cells & covered}
        expected = {**shown, **bare} if shown else {}
        assert drawn_with("--hint", hint, "--threads", rng.randint(1, 16)) == expected


if __name__ == "__main__":
    for seed in (0, 2, 7, 11):
        check(seed, board_count=8)
