#!/usr/bin/env python3
"""Work that can't be saved outlasts its terminal, whether or not closing that sends SIGHUP."""
import fcntl
import json
import os
import pathlib
import pty
import signal
import subprocess
import termios
import time

signal.alarm(60)


def take_terminal():
    os.setsid()
    fcntl.ioctl(0, termios.TIOCSCTTY, 0)


def press(keyboard, keys, expected):
    os.write(keyboard, keys)
    shown = b""
    while expected not in shown:
        shown += os.read(keyboard, 4096)


for name, prepare in [("with_signal", take_terminal), ("without_signal", None)]:
    folder = pathlib.Path(name)
    folder.mkdir()
    table = folder / "pump.json"
    keyboard, terminal = pty.openpty()
    termios.tcsetwinsize(terminal, (24, 80))
    program = subprocess.Popen(
        [os.environ["PROGRAM"], table.name],
        cwd=folder, stdin=terminal, stdout=terminal, stderr=terminal, preexec_fn=prepare,
    )
    os.close(terminal)

    press(keyboard, b"", b"quit")
    press(keyboard, b"aX\r5 mm\r", b"0.20")
    while not table.exists():
        time.sleep(0.01)
    theirs = table.read_text() + "\n"
    table.write_text(theirs)

    press(keyboard, b"aY\r6 mm\r", b"saved")
    press(keyboard, b"aZ\r7 mm\r", b"0.28")
    os.close(keyboard)
    program.wait()

    assert table.read_text() == theirs, name
    assert sorted(os.listdir(folder)) == ["pump.json", "pump.recovered-1.json"], name
    rows = json.loads((folder / "pump.recovered-1.json").read_text())["rows"]
    assert [row["name"] for row in rows] == ["X", "Y", "Z"], name
