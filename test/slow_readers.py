#!/usr/bin/env python3
"""Ann reads steadily but slowly from the built server, and mustn't be cut off.

How far behind she can get depends on the system's buffers, which a simulated network leaves out.
"""
import re
import socket
import threading
import time

from harness import PATIENCE_SECONDS, Client, run_side_by_side, serving


def calls_and_shoos(pace):
    with serving() as port:
        ann = Client(port, "Ann\n", pace).wait_for("Ann arrives.")
        Client(port, "Mal\n" + "call\nshoo\n" * 5000).wait_for("Bold-1 leaves.", 5000)
        assert ann.last_list() == "Ann, Mal"
        Client(port, "Ann\n").wait_for("That name is taken.")
        ann.type("start\n")
        ann.wait_for("The flock: Ann (A), Mal (B).")


def comings_and_goings():
    with serving() as port:
        ann = Client(port, "Ann\n", 100_000).wait_for("Ann arrives.")
        help_text = re.search(r"Find the best.*A-E nest\n", ann.text, re.DOTALL)[0]
        for visit in range(3000):
            with socket.create_connection(("127.0.0.1", port), PATIENCE_SECONDS) as mal:
                mal.sendall(b"Mal\nquit\n")
                assert mal.makefile().read().endswith("Goodbye.\n")
            if visit == 1500:
                ann.type("help\n")
        assert ann.last_list() == "Ann"
        assert ann.text.count(help_text) == 2


def flood_and_start():
    """Old news mustn't bury Ann's turns either, since three misses would put her out."""
    with serving("--turn-time", "10s") as port:
        ann = Client(port, "Ann\n", 20_000).wait_for("Ann arrives.")
        mal = Client(port, "Mal\n" + "call\nshoo\n" * 20_000 + "start\n")
        ann.wait_for("Round 1 of 24. Your turn").type("rest\n")
        mal.wait_for("Round 1 of 24. Your turn")
        assert "You ran out of time" not in ann.wait_for("You rest.").text


def typing_after_dawn(line):
    lines = "Ann\ncall\nstart\n" + "loud\n" * 200
    with serving("--seed", "7", "--rounds", "200") as port:
        undisturbed = Client(port, lines).read_to_end()
        ann = Client(port, lines, 20_000)
        time.sleep(4)
        ann.type(line)
        assert ann.read_to_end() == undisturbed and undisturbed.endswith("\nBold-1 wins!\n")


def typing_while_a_rival_reads_the_dawn():
    with serving("--seed", "7", "--rounds", "1000") as port:
        ann = Client(port, "Ann\n", buffer_size=4096).wait_for("Ann arrives.")
        bo = Client(port, "Bo\ncall\ncall\ncall shy\n")
        for number in range(1, 1001):
            for person in (ann, bo) if number % 2 else (bo, ann):
                person.wait_for(f"Round {number} of 1000. Your turn")
                if number == 1000:
                    ann.pace = 4000
                person.type("rest\n")
        time.sleep(3)
        ann.type("chart\n")
        assert ann.read_to_end().split("Dawn.")[1] == bo.read_to_end().split("Dawn.")[1]


# A night that comes to about 16 KB, all but its last move. Then each way for Ann to end it.
SHORT_NIGHT = ("--seed", "7", "--rounds", "20")
UNTIL_LAST_MOVE = "Ann\ncall\nstart\n" + "loud\n" * 19
ENDINGS = {"loud\n": " wins!\n", "quit\n": "Goodbye.\n", "e" * 300 + "\n": "Goodbye.\n"}
AFTERTHOUGHTS = ["rest\n", "quit\n", "he", "e" * 300, "GET / HTTP/1.1\r\n", "help\n" * 1_000_000]


def typing_after_the_end(ending, afterthought):
    with serving(*SHORT_NIGHT) as port:
        undisturbed = Client(port, UNTIL_LAST_MOVE + ending).read_to_end(ENDINGS[ending])
        ann = Client(port, UNTIL_LAST_MOVE + ending, 2500, buffer_size=2048)
        time.sleep(3)
        assert ENDINGS[ending] not in ann.text
        ann.type(afterthought)
        assert ann.read_to_end(ENDINGS[ending]) == undisturbed


def reading_as_the_server_stops(afterthought):
    with serving(*SHORT_NIGHT) as port:
        undisturbed = Client(port, UNTIL_LAST_MOVE + "loud\n").read_to_end()
        ann = Client(port, UNTIL_LAST_MOVE + "loud\n", 2500, buffer_size=2048).wait_for("Round 2")
        time.sleep(0.5)

        def type_and_hurry():
            ann.type(afterthought)
            ann.pace = None

        if afterthought:
            threading.Timer(2.3, type_and_hurry).start()
    assert ann.read_to_end() == undisturbed


def main():
    cases = [
        (calls_and_shoos, 1_000_000),
        (calls_and_shoos, 100_000),
        (comings_and_goings,),
        (flood_and_start,),
        (typing_after_dawn, "chart\n"),
        (typing_after_dawn, "\n"),
        (typing_while_a_rival_reads_the_dawn,),
        *((typing_after_the_end, ending, typed) for ending in ENDINGS for typed in AFTERTHOUGHTS),
        (reading_as_the_server_stops, None),
        (reading_as_the_server_stops, "chart\n"),
    ]
    run_side_by_side(cases)


if __name__ == "__main__":
    main()
