#!/usr/bin/env python3
"""Plays the built game on a real terminal: begins a case, is killed, resumes it and accuses."""
import fcntl, os, pty, select, struct, subprocess, termios, time

STATE = os.path.abspath("state")
SAVE = os.path.join(STATE, "manor", "superintendent-7.json")


class Game:
    def __init__(self, *arguments):
        self.terminal, child = pty.openpty()
        fcntl.ioctl(child, termios.TIOCSWINSZ, struct.pack("HHHH", 24, 80, 0, 0))
        self.process = subprocess.Popen(
            [os.environ["PROGRAM"], *arguments],
            stdin=child, stdout=child, stderr=child,
            env={"XDG_STATE_HOME": STATE, "TERM": "xterm-256color", "LANG": "C.UTF-8"},
        )
        os.close(child)

    def __enter__(self):
        return self

    def __exit__(self, *_):
        self.process.kill()
        self.process.wait()
        os.close(self.terminal)

    def wait_until(self, is_done):
        output, deadline = b"", time.monotonic() + 20
        while not is_done(output):
            assert time.monotonic() < deadline, f"gave up waiting, after {output!r}"
            if select.select([self.terminal], [], [], 0.05)[0]:
                try:
                    output += os.read(self.terminal, 65536)
                except OSError:  # The game has closed the terminal.
                    time.sleep(0.05)

    def press(self, keys, expected):
        os.write(self.terminal, keys.encode())
        self.wait_until(lambda output: expected.encode() in output)


with Game("--level", "superintendent", "--case", "7") as game:
    game.press("", "At midnight")
    game.press(" \r", "Where were you at")
    game.wait_until(lambda _: os.path.exists(SAVE))

with Game() as game:
    game.press("", "Resume #7")
    game.press("\r", "12:05 am")
    game.press("aay", "You accuse Colonel Ashby")
    game.press(" ", "WHAT REALLY HAPPENED")
    os.write(game.terminal, b"qq")
    game.wait_until(lambda _: game.process.poll() is not None)
    assert game.process.returncode == 0
    assert not os.path.exists(SAVE)
