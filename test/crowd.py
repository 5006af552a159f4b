#!/usr/bin/env python3
"""A crowd of silent people, each in a night with four wild birds, on the built server.

Their nights begin as close together as they can. Every turn must run out in the second after its
time is up. To measure another crowd, give its size as an argument.
"""
import resource
import selectors
import socket
import sys
import time

from harness import serving

TURN_SECONDS = 5
CALLS = b"call\ncall\ncall shy\ncall shy\n"
PROMPT = b"Your turn, with a score of 0.\n"
TIME_OUTS = (b"You ran out of time, so you rest.\n", b"You've missed 3 turns in a row. Goodbye.\n")


class Person:
    def __init__(self, port):
        self.socket = socket.create_connection(("127.0.0.1", port))
        self.partial_line, self.prompted, self.turns = b"", None, []

    def read(self):
        """Notes how long each turn lasted. Returns False once the server has closed."""
        data, now = self.socket.recv(1 << 16), time.monotonic()
        *lines, self.partial_line = (self.partial_line + data).split(b"\n")
        for line in lines:
            if line + b"\n" in TIME_OUTS:
                self.turns.append(now - self.prompted)
            elif (line + b"\n").endswith(PROMPT):
                self.prompted = now
        return bool(data)


def time_turns(port, size):
    people, selector = [Person(port) for _ in range(size)], selectors.DefaultSelector()

    def read_some():
        ready = selector.select(2 * TURN_SECONDS)
        assert ready, "The server has gone silent."
        for key, _ in ready:
            if not key.data.read():
                selector.unregister(key.fileobj)

    for person in people:
        selector.register(person.socket, selectors.EVENT_READ, person)
        person.socket.sendall(b"Ann\n" + CALLS)
        while not person.prompted:
            read_some()
    while selector.get_map():
        read_some()
    assert all(len(person.turns) == 3 for person in people)
    return [turn for person in people for turn in person.turns]


def main(size=1000):
    _, most_files = resource.getrlimit(resource.RLIMIT_NOFILE)
    resource.setrlimit(resource.RLIMIT_NOFILE, (most_files, most_files))
    with serving("--turn-time", f"{TURN_SECONDS}s") as port:
        turns = time_turns(port, size)
    print(f"Turns lasted from {min(turns):.3f} s to {max(turns):.3f} s.")
    assert TURN_SECONDS <= min(turns) and max(turns) <= TURN_SECONDS + 1


if __name__ == "__main__":
    main(*map(int, sys.argv[1:]))
