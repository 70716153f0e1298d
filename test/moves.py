#!/usr/bin/env python3
"""Gives a map's name to another map while the built program is updating it."""
import contextlib
import os
import pathlib
import shutil
import signal
import subprocess
import time

from forest import PROGRAM, run, start

SIDE = 4096


def files_of(name):
    return {path.name: path.read_bytes() for path in pathlib.Path(name).iterdir()}


def has_open(process, path):
    for link in pathlib.Path(f"/proc/{process.pid}/fd").iterdir():
        with contextlib.suppress(FileNotFoundError):
            if os.path.samefile(link, path):
                return True
    return False


@contextlib.contextmanager
def stopped_in_a_long_update(name):
    with open("planting", "w") as edits:
        edits.write(f"grow 0 0 {SIDE} {SIDE}\n")
    with start(f"update {name} planting") as writer:
        while not has_open(writer, f"{name}/pages"):
            assert writer.poll() is None
            time.sleep(0.001)
        writer.send_signal(signal.SIGSTOP)
        try:
            yield
        finally:
            writer.send_signal(signal.SIGCONT)
    assert writer.returncode == 0


def a_link_is_repointed_to_a_map_with_a_journal():
    run(f"create a {SIDE} {SIDE}")
    run("create b 100 100")
    full_disk = 'trap "" XFSZ; ulimit -f 8; echo grow 0 0 3 1 | "$0" update b'
    subprocess.run(["sh", "-c", full_disk, PROGRAM], capture_output=True, check=True)
    other = files_of("b")
    assert "journal" in other

    os.symlink("a", "current")
    with stopped_in_a_long_update("current"):
        os.remove("current")
        os.symlink("b", "current")
    assert files_of("b") == other, "the other map was changed"
    assert run("check a") == f"ok: 1 patches, {SIDE * SIDE} forested\n"
    assert run("check b") == "ok: 1 patches, 3 forested\n"


def a_backup_is_moved_into_place():
    run(f"create woods {SIDE} {SIDE}")
    shutil.copytree("woods", "backup")
    changed_at = os.stat("backup").st_mtime_ns
    with stopped_in_a_long_update("woods"):
        os.rename("woods", "old")
        os.rename("backup", "woods")
    assert os.stat("woods").st_mtime_ns == changed_at, "the backup had a journal for a while"
    assert run("history woods") == ""
    assert run("check old") == f"ok: 1 patches, {SIDE * SIDE} forested\n"


def a_map_is_moved_while_its_edits_are_still_coming():
    run("create hill 8 1")
    run("create dale 8 1")
    with start("update hill", stdin=subprocess.PIPE) as writer:
        writer.stdin.write(b"# This is more than a pipe holds, so it has begun to read.\n" * 20_000)
        writer.stdin.flush()
        os.mkdir("elsewhere")
        os.rename("hill", "elsewhere/hill")
        os.rename("dale", "hill")
        writer.stdin.write(b"grow 0 0\n")
    assert writer.returncode == 0
    assert run("history hill") == ""
    assert run("check elsewhere/hill") == "ok: 1 patches, 1 forested\n"


a_link_is_repointed_to_a_map_with_a_journal()
a_backup_is_moved_into_place()
a_map_is_moved_while_its_edits_are_still_coming()
