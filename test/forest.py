"""Runs the built program for the scripts in this folder. A command is its arguments, with spaces between them."""
import os
import subprocess

PROGRAM = os.environ["PROGRAM"]


def run(command, stdin=b""):
    """Returns what the command prints. It has to succeed, and mustn't be left waiting for the map."""
    arguments = [PROGRAM, *command.split()]
    return subprocess.run(arguments, input=stdin, stdout=subprocess.PIPE, check=True, timeout=30).stdout.decode()


def start(command, stdout=subprocess.DEVNULL, **streams):
    """Returns the command's process, without waiting for it."""
    return subprocess.Popen([PROGRAM, *command.split()], stdout=stdout, **streams)


def checkerboard(side):
    """Returns a picture in which every forested cell is a patch. The side is a multiple of 8."""
    two_rows = b"\xaa" * (side // 8) + b"\x55" * (side // 8)
    return f"P4 {side} {side}\n".encode() + two_rows * (side // 2)
