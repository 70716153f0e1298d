#!/usr/bin/env python3
"""Runs the built program with more output than a real pipe holds."""
import os
import subprocess

PROGRAM = os.environ["PROGRAM"]


def run(command, stdin=b""):
    arguments = [PROGRAM, *command.split()]
    return subprocess.run(arguments, input=stdin, stdout=subprocess.PIPE, check=True, timeout=30).stdout


def start(command):
    return subprocess.Popen([PROGRAM, *command.split()], stdout=subprocess.PIPE)


def a_loop_over_the_patches_updates_the_map():
    expected = run("patches board")
    with start("patches board") as listing:
        first = listing.stdout.readline()
        assert b"vanished 1\n" in run("update board", b"clear " + first.split(b" at ")[1])
        assert first + listing.stdout.read() == expected


with open("checkers", "wb") as picture:
    picture.write(b"P4 512 512\n" + (b"\xaa" * 64 + b"\x55" * 64) * 256)
run("create board 1000 1000")
run("load board checkers")
a_loop_over_the_patches_updates_the_map()
