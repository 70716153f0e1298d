#!/usr/bin/env python3
"""Updates a map with the built program while others keep reading it."""
import concurrent.futures
import contextlib
import fcntl
import os
import subprocess
import threading
import time

from forest import run, start


def start_update(line):
    with open("edits", "w") as edits:
        edits.write(line)
    return start("update m edits", stdout=subprocess.PIPE, stderr=subprocess.PIPE)


@contextlib.contextmanager
def loops_of_show(count):
    is_over = threading.Event()

    def show_until_over():
        while not is_over.is_set():
            assert start("show m 0 0 2000 2000").wait() == 0

    with concurrent.futures.ThreadPoolExecutor(count) as pool:
        loops = [pool.submit(show_until_over) for _ in range(count)]
        try:
            time.sleep(0.5)
            yield
        finally:
            is_over.set()
    for loop in loops:
        loop.result()


def updates_get_past_readers_that_overlap():
    with loops_of_show(4):
        for x in range(3):
            printed, message = start_update(f"clear {x} 0").communicate(timeout=8)
            assert b": 1 cleared" in printed and message == b""


def flock_keeps_an_update_out_and_lets_readers_in():
    before = run("check m")
    folder = os.open("m", os.O_RDONLY)
    fcntl.flock(folder, fcntl.LOCK_SH)
    writer = start_update("clear 9 9")
    with loops_of_show(2):
        assert writer.stderr.readline() == b"forest: the map is in use\n"
        assert run("check m") == before and writer.poll() is None
        os.close(folder)
        printed, message = writer.communicate(timeout=8)
    assert b": 1 cleared" in printed and message == b""


run("create m 2000 2000")
run("update m", b"grow 0 0 2000 2000")
updates_get_past_readers_that_overlap()
flock_keeps_an_update_out_and_lets_readers_in()
