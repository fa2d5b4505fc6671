#!/usr/bin/env python3
"""Plays the built game on real terminals, where games share a case and are killed or suspended."""
import fcntl, json, os, pty, select, struct, subprocess, termios, time

STATE = os.path.abspath("state")
SAVE = os.path.join(STATE, "manor", "superintendent-7.json")


class Game:
    def __init__(self, *arguments, launcher=(), **options):
        self.terminal, child = pty.openpty()
        fcntl.ioctl(child, termios.TIOCSWINSZ, struct.pack("HHHH", 24, 80, 0, 0))
        self.process = subprocess.Popen(
            [*launcher, os.environ["PROGRAM"], *arguments],
            stdin=child, stdout=child, stderr=child, **options,
            env={"XDG_STATE_HOME": STATE, "TERM": "xterm-256color", "LANG": "C.UTF-8"},
        )
        os.close(child)

    def __enter__(self):
        return self

    def __exit__(self, *_):
        self.process.kill()
        self.process.wait()
        os.close(self.terminal)

    def wait_until(self, is_done):
        output, deadline = b"", time.monotonic() + 20
        while not is_done(output):
            assert time.monotonic() < deadline, f"gave up waiting, after {output!r}"
            if select.select([self.terminal], [], [], 0.05)[0]:
                try:
                    output += os.read(self.terminal, 65536)
                except OSError:  # The game has closed the terminal.
                    time.sleep(0.05)

    def press(self, keys, expected):
        os.write(self.terminal, keys.encode())
        self.wait_until(lambda output: expected.encode() in output)

    def quit(self, keys):
        os.write(self.terminal, keys.encode())
        self.wait_until(lambda _: self.process.poll() is not None)
        assert self.process.returncode == 0


class Job(Game):
    """A game that's run by a shell with job control, so that Ctrl-Z suspends it."""

    def __init__(self, *arguments):
        self.ended, held = os.pipe()
        super().__init__(
            *arguments,
            launcher=["/bin/sh", "-c", 'set -m; "$@"; echo suspended; read line', "sh"],
            pass_fds=[held], start_new_session=True,
            preexec_fn=lambda: fcntl.ioctl(0, termios.TIOCSCTTY, 0),
        )
        os.close(held)

    def __exit__(self, *_):
        """Closes the terminal, and waits for the game to end, which closes the pipe that it holds."""
        os.close(self.terminal)
        self.process.wait(20)
        assert select.select([self.ended], [], [], 20)[0], "the game outlived its terminal"
        os.close(self.ended)


with Game("--level", "superintendent", "--case", "7") as game:
    game.press("", "At midnight")
    game.press("  \r", "Where were you at")
    game.wait_until(lambda _: os.path.exists(SAVE))

with Game() as game, Game() as latecomer:
    game.press("", "Resume #7")
    latecomer.press("", "Resume #7")
    with Game() as other:
        other.press("", "Resume #7")
        other.press("\r", "12:05 am")
        other.quit("jtjtjtjtjtqq")

    game.press("\r", "12:30 am")
    game.press("m", "EVIDENCE")
    game.press("aa1y", "You accuse Colonel Ashby")
    game.press("q", "WHAT REALLY HAPPENED")
    game.press("m", "memoirs")
    game.quit("qq")
    assert not os.path.exists(SAVE)

    latecomer.press("\r", "finished in another game")
    latecomer.quit("q")
    assert not os.path.exists(SAVE)

with Job("--case", "1") as suspended:
    suspended.press("", "At midnight")
    suspended.press("  tjt", "12:10 am")
    time.sleep(1)
    suspended.press("jt", "12:15 am")
    suspended.press("\x1a", "suspended")
    with Game("--case", "1") as second:
        second.press("", "12:15 am")
        second.press("s1s2s3s4s5", "1:30 am")
        second.quit("qq")

with Game("--case", "1") as game, open(os.path.join(STATE, "manor", "constable-1.json")) as save:
    game.press("", "1:30 am")
    assert len(json.load(save)["moves"]) == 8
