#!/usr/bin/env python3
"""Runs the built program at real sizes, with tiles of the usual side."""
import os
import random

from forest import checkerboard, run, start


def update(name, *lines):
    return run(f"update {name}", "\n".join(lines).encode()).splitlines()


def areas(name):
    return {int(words[1]): int(words[3]) for words in map(str.split, run(f"patches {name}").splitlines())}


def flood_areas(forest):
    left, found = set(forest), []
    while left:
        stack, area = [left.pop()], 0
        while stack:
            x, y = stack.pop()
            area += 1
            for cell in (x - 1, y), (x + 1, y), (x, y - 1), (x, y + 1):
                if cell in left:
                    left.remove(cell)
                    stack.append(cell)
        found.append(area)
    return sorted(found)


def far_corner_of_the_largest_map():
    side = 2**31
    run(f"create vast {side} {side}")
    update("vast", "grow 0 0", f"grow {side - 201} {side - 1} 201 1")
    assert update("vast", f"clear {side - 101} 0 1 {side}")[1:] == [
        "split 2 -> 2 3", "area 2 201 -> 100", "area 3 0 -> 100"]
    assert run(f"at vast {side - 1} {side - 1}") == f"patch 3 area 100 at {side - 100} {side - 1}\n"
    update("vast", f"clear 0 0 {side} {side}")
    assert run("check vast") == "ok: 0 patches, 0 forested\n"
    assert os.path.getsize("vast/pages") < 100_000


def road_through_a_solid_forest():
    side = 8192
    run(f"create solid {side} {side}")
    update("solid", f"grow 0 0 {side} {side}")
    assert len(update("solid", f"clear 3000 0 1 {side - 1}")) == 2
    assert update("solid", f"clear 3000 {side - 1}")[1] == "split 1 -> 1 2"
    assert areas("solid") == {1: (side - 3001) * side, 2: 3000 * side}
    assert update("solid", "grow 3000 77")[1] == "merged 1 2 -> 1"
    run("check solid")


def checkerboard_that_grows_together():
    run("create board 256 256")
    run("load board -", checkerboard(256))
    assert run("check board") == "ok: 32768 patches, 32768 forested\n"
    update("board", "grow 0 0 256 256")
    assert areas("board") == {1: 65536}
    run("check board")


def reports_follow_a_map_that_barely_connects():
    """At 59% forest, patches are as long and fragile as they get."""
    side, rng = 700, random.Random(1)
    cells = [(x, y) for y in range(side) for x in range(side)]
    forest = {cell for cell in cells if rng.random() < 0.59}
    run(f"create fragile {side} {side}")
    pixels = "".join("1" if cell in forest else "0" for cell in cells)
    run("load fragile -", f"P1 {side} {side} {pixels}".encode())

    followed = areas("fragile")
    for _ in range(100):
        changed = set(rng.sample(cells, rng.choice([1, 5, 50])))
        lines = [f"{'clear' if cell in forest else 'grow'} {cell[0]} {cell[1]}" for cell in changed]
        forest ^= changed
        for words in map(str.split, update("fragile", *lines)):
            if words[0] == "area":
                assert followed.pop(int(words[1]), 0) == int(words[2])
                if words[4] != "0":
                    followed[int(words[1])] = int(words[4])

    assert areas("fragile") == followed
    assert sorted(followed.values()) == flood_areas(forest)
    run("check fragile")


def writers_at_the_same_time():
    run("create busy 1000 1")
    writers = []
    for index in range(10):
        with open(f"edit{index}", "w") as edits:
            edits.write(f"grow {index * 100} 0 100 1\n")
        writers.append(start(f"update busy edit{index}"))
    assert [writer.wait() for writer in writers] == [0] * 10
    assert run("check busy") == "ok: 1 patches, 1000 forested\n"


far_corner_of_the_largest_map()
road_through_a_solid_forest()
checkerboard_that_grows_together()
reports_follow_a_map_that_barely_connects()
writers_at_the_same_time()
