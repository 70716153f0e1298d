#!/usr/bin/env python3
"""Takes updates back with the built program, at real sizes."""
import random

from forest import run


def a_cloud_over_most_of_a_solid_forest():
    """The strip on the left keeps the identity, and then shrinks to less than the other."""
    run("create solid 8192 8192")
    run("update solid", b"grow 0 0 8192 8192")
    run("update solid", b"clear 2000 0 5000 8192")
    run("update solid", b"clear 10 0 1990 8192")
    assert run("restore solid 1").splitlines()[:2] == [
        "update 4: 0 cleared, 57262080 grown, 67108864 forested", "merged 1 2 -> 1"]
    assert run("patches solid") == "patch 1 area 67108864 at 0 0\n"
    run("check solid")


def the_wrong_picture_on_a_map_whose_tiles_overhang():
    rng = random.Random(1)
    run("create noisy 1001 999")
    for _ in range(2):
        run("load noisy -", b"P4 1001 999\n" + rng.randbytes(126 * 999))
    for when, number in (1, 3), (2, 4):
        run(f"restore noisy {when}")
        lines = run(f"compare noisy {when} {number}").splitlines()
        assert " 0 cleared, 0 grown, " in lines[0]
        assert not any(line.startswith(("split", "merged", "vanished", "appeared")) for line in lines)
        run("check noisy")


def bytes_read(command, stdin=b""):
    def so_far():
        with open("/proc/self/io") as counts:  # These include the children that have ended.
            return int(counts.readline().removeprefix("rchar:"))

    before = so_far()
    run(command, stdin)
    return so_far() - before


def a_small_restore_reads_about_what_a_small_update_does():
    rng = random.Random(1)
    run("create twice 2048 2048")
    for _ in range(2):
        run("load twice -", b"P4 2048 2048\n" + rng.randbytes(256 * 2048))
    clearing = bytes_read("update twice", b"clear 1000 1000 3 2")
    restore = bytes_read("restore twice 2")
    assert 0 < restore < 2 * clearing, f"the restore read {restore} bytes, and the clearing {clearing}"
    assert run("compare twice 2 4").startswith("compare 2 to 4: 0 cleared, 0 grown, ")


def far_corner_of_the_largest_map():
    side = 2**31
    run(f"create vast {side} {side} --tile 63")
    run("update vast", f"grow 0 0\ngrow {side - 3} {side - 1} 3 1".encode())
    run("update vast", f"clear {side - 2} 0 1 {side}".encode())
    assert run("restore vast 0").startswith("update 3: 3 cleared, 0 grown, 0 forested\n")
    assert run("restore vast 1").startswith("update 4: 0 cleared, 4 grown, 4 forested\n")
    assert run(f"show vast {side - 4} {side - 1} 4 1") == ". 5 5 5\n"
    run("check vast")


a_cloud_over_most_of_a_solid_forest()
the_wrong_picture_on_a_map_whose_tiles_overhang()
a_small_restore_reads_about_what_a_small_update_does()
far_corner_of_the_largest_map()
