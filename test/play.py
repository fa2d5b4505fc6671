#!/usr/bin/env python3
"""Plays the built game on real terminals: one game begins a case and is killed, and three resume it."""
import fcntl, os, pty, select, struct, subprocess, termios, time

STATE = os.path.abspath("state")
SAVE = os.path.join(STATE, "manor", "superintendent-7.json")


class Game:
    def __init__(self, *arguments):
        self.terminal, child = pty.openpty()
        fcntl.ioctl(child, termios.TIOCSWINSZ, struct.pack("HHHH", 24, 80, 0, 0))
        self.process = subprocess.Popen(
            [os.environ["PROGRAM"], *arguments],
            stdin=child, stdout=child, stderr=child,
            env={"XDG_STATE_HOME": STATE, "TERM": "xterm-256color", "LANG": "C.UTF-8"},
        )
        os.close(child)

    def __enter__(self):
        return self

    def __exit__(self, *_):
        self.process.kill()
        self.process.wait()
        os.close(self.terminal)

    def wait_until(self, is_done):
        output, deadline = b"", time.monotonic() + 20
        while not is_done(output):
            assert time.monotonic() < deadline, f"gave up waiting, after {output!r}"
            if select.select([self.terminal], [], [], 0.05)[0]:
                try:
                    output += os.read(self.terminal, 65536)
                except OSError:  # The game has closed the terminal.
                    time.sleep(0.05)

    def press(self, keys, expected):
        os.write(self.terminal, keys.encode())
        self.wait_until(lambda output: expected.encode() in output)

    def quit(self, keys):
        os.write(self.terminal, keys.encode())
        self.wait_until(lambda _: self.process.poll() is not None)
        assert self.process.returncode == 0


with Game("--level", "superintendent", "--case", "7") as game:
    game.press("", "At midnight")
    game.press("  \r", "Where were you at")
    game.wait_until(lambda _: os.path.exists(SAVE))

with Game() as game, Game() as latecomer:
    game.press("", "Resume #7")
    latecomer.press("", "Resume #7")
    with Game() as other:
        other.press("", "Resume #7")
        other.press("\r", "12:05 am")
        other.quit("jtjtjtjtjtqq")

    game.press("\r", "12:30 am")
    game.press("m", "EVIDENCE")
    game.press("aa1y", "You accuse Colonel Ashby")
    game.press("q", "WHAT REALLY HAPPENED")
    game.press("m", "memoirs")
    game.quit("qq")
    assert not os.path.exists(SAVE)

    latecomer.press("\r", "finished in another game")
    latecomer.quit("q")
    assert not os.path.exists(SAVE)
