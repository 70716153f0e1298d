#!/usr/bin/env python3
"""Looks back with the built program, at real sizes and after real kills."""
import datetime
import os
import random
import time

from forest import checkerboard, run, start


def small_clearings_add_kilobytes():
    """A solid map has the most tiles, and a checkerboard the most patches in each."""
    run("create solid 8192 8192")
    run("update solid", b"grow 0 0 8192 8192")
    run("create board 512 512")
    run("load board -", checkerboard(512))
    for name, most, average in ("solid", 24_000, 3_000), ("board", 40_000, 16_000):
        sizes = [os.path.getsize(f"{name}/pages")]
        for step in range(40):
            assert "split" not in run(f"update {name}", f"clear {step * 12} {step * 12}".encode())
            sizes.append(os.path.getsize(f"{name}/pages"))
        assert max(after - before for before, after in zip(sizes, sizes[1:])) < most
        assert sizes[-1] - sizes[0] < 40 * average
        run(f"check {name}")

    run("update solid", b"clear 3000 0 1 8192")
    assert run("at solid 0 0 --as-of 1") == "patch 1 area 67108864 at 0 0\n"
    assert run("compare solid 1 42").splitlines()[:2] == [
        "compare 1 to 42: 8232 cleared, 0 grown, 67100632 forested", "split 1 -> 1 2"]
    assert run("compare board 1 41").count("vanished") == 40


def far_corner_of_the_largest_map():
    side = 2**31
    run(f"create vast {side} {side}")
    run("update vast", f"grow 0 0\ngrow {side - 3} {side - 1} 3 1".encode())
    run("update vast", f"clear 0 0 {side} {side}".encode())
    assert run(f"show vast {side - 4} {side - 1} 4 1 --as-of 1") == ". 2 2 2\n"
    assert run("compare vast 1 2").splitlines()[:3] == [
        "compare 1 to 2: 4 cleared, 0 grown, 0 forested", "vanished 1", "vanished 2"]


def the_past_stays_as_it_was_while_updates_are_killed():
    rng, said = random.Random(1), {}
    questions = ["status noisy", "patches noisy", "show noisy 40 40 100 60", "at noisy 64 64"]
    run("create noisy 192 192")
    run("load noisy -", b"P4 192 192\n" + rng.randbytes(192 * 24))
    for step in range(60):
        with open("edits", "w") as edits:
            for _ in range(20):
                print(rng.choice(["clear", "grow"]), rng.randrange(188), rng.randrange(188), 4, 2, file=edits)
        date = datetime.date(2020, 1, 1) + datetime.timedelta(step)
        with start(f"update noisy edits --date {date}") as writer:
            if step % 2 == 1:
                time.sleep(rng.random() * 0.015)
                writer.kill()
        said[date] = [run(question) for question in questions]

    for date, answers in said.items():
        assert [run(f"{question} --as-of {date}") for question in questions] == answers
    for report in run("history noisy").split("update ")[1:]:
        number = int(report.split()[0].rstrip(":"))
        assert run(f"compare noisy {number - 1} {number}").splitlines()[1:] == report.splitlines()[1:]
    run("check noisy")


small_clearings_add_kilobytes()
far_corner_of_the_largest_map()
the_past_stays_as_it_was_while_updates_are_killed()
