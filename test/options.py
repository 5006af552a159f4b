#!/usr/bin/env python3
"""The built server refuses to start with a bad option, or on a port that's in use."""
import subprocess

from harness import PATIENCE_SECONDS, server_command, serving


def run_to_end(command):
    return subprocess.run(command, capture_output=True, text=True, timeout=PATIENCE_SECONDS)


def main():
    for option, value in [("--rounds", "0"), ("--rounds", "1001"), ("--turn-time", "500ms")]:
        run = run_to_end(server_command(option, value))
        assert run.returncode == 2 and option in run.stderr and run.stdout == "", run

    with serving() as port:
        run = run_to_end(server_command(port=port))
        assert run.returncode == 1, run


if __name__ == "__main__":
    main()
