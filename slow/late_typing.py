#!/usr/bin/env python3
"""Ann types long after dawn, within the limit that README.md gives. This takes about five minutes.

Run it as `PROGRAM=tmp/main slow/late_typing.py`.
"""
import pathlib
import sys
import time

sys.path.insert(0, str(pathlib.Path(__file__).parent.parent / "test"))
from harness import Client, run_side_by_side, serving

LINES = "Ann\ncall\nstart\n" + "loud\n" * 200


def typing_late(pace, buffer_size, seconds):
    with serving("--seed", "7", "--rounds", "200") as port:
        undisturbed = Client(port, LINES).read_to_end()
        ann = Client(port, LINES, pace, buffer_size)
        time.sleep(seconds)
        assert " wins!" not in ann.text

        # If the server had closed the socket, the first line would make the second fail.
        for _ in range(2):
            ann.type("chart\n")
            time.sleep(0.5)
        ann.pace = None
        assert ann.read_to_end() == undisturbed


def main():
    cases = [
        (400, 4096, 280),  # The server can see her reading, for longer than any fixed wait.
        (100, None, 58),  # Her system has no room for the rest, and reports no progress.
        (100, 200_000, 58),  # Her system has it all.
    ]
    run_side_by_side([(typing_late, *case) for case in cases])


if __name__ == "__main__":
    main()
