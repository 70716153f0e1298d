#!/usr/bin/env python3
"""Runs the built program with more output than a real pipe holds."""
from subprocess import PIPE

from forest import checkerboard, run, start


def a_loop_over_the_patches_updates_the_map():
    expected = run("patches board")
    with start("patches board", stdout=PIPE) as listing:
        first = listing.stdout.readline()
        assert "vanished 1\n" in run("update board", b"clear " + first.split(b" at ")[1])
        assert (first + listing.stdout.read()).decode() == expected


def no_command_holds_the_map_while_it_waits_to_print():
    with open("fire", "w") as edits:
        edits.write("clear 0 0 512 512\n")
    commands = [
        "update board fire", "load board checkers", "history board", "show board 0 0 512 512", "patches board"]
    for x, command in enumerate(commands):
        with start(command, stdout=PIPE) as stalled:
            stalled.stdout.read(1)
            assert " 1 grown" in run("update board", f"grow {x} 999".encode())
            assert stalled.poll() is None, f"{command} didn't fill the pipe"
            stalled.stdout.read()
        assert stalled.returncode == 0


with open("checkers", "wb") as picture:
    picture.write(checkerboard(512))
run("create board 1000 1000")
run("load board checkers")
a_loop_over_the_patches_updates_the_map()
no_command_holds_the_map_while_it_waits_to_print()
