#!/usr/bin/env python3
"""The terminal is put back as it was, after q, Ctrl-C and SIGTERM."""
import os
import pty
import signal
import subprocess
import termios

signal.alarm(60)

for key, status in [(b"q", 0), (b"\x03", 130), (None, -signal.SIGTERM)]:
    keyboard, terminal = pty.openpty()
    termios.tcsetwinsize(terminal, (24, 80))
    before = termios.tcgetattr(terminal)
    program = subprocess.Popen([os.environ["PROGRAM"], "new.json"], stdin=terminal, stdout=terminal)

    shown = b""
    while b"quit" not in shown:
        shown += os.read(keyboard, 4096)
    assert termios.tcgetattr(terminal) != before

    if key:
        os.write(keyboard, key)
    else:
        program.terminate()
    assert program.wait() == status, key
    assert termios.tcgetattr(terminal) == before, key
