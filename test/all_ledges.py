#!/usr/bin/env python3
"""One person finds every ledge of a cave by flying listed routes, on the built server.

She then floods the server with requests for that longest list, and her turn must still run out.
"""
import asyncio
import re
import time

from harness import serving

LEDGES = 24  # the most that a cave has. With seed 3, each can be heard from the others.
TURN_SECONDS = 2
SIDES = {"east": (1, 0), "west": (-1, 0), "south": (0, 1), "north": (0, -1)}
HINT = b"That isn't a command. Type `help` for the list.\n"


async def ask(reader, writer, line):
    """Returns all of the reply, whose end is shown by the hint that an unknown command gets."""
    writer.write(f"{line}\nsing\n".encode())
    return (await reader.readuntil(HINT)).removesuffix(HINT).decode()


def place_of(line, here):
    x, y = here
    for steps, side in re.findall(r"(\d+) (east|west|south|north)", line):
        x, y = x + int(steps) * SIDES[side][0], y + int(steps) * SIDES[side][1]
    return x, y


async def visit_every_ledge(bird):
    here, visited = (0, 0), set()
    while True:
        await ask(*bird, "loud")
        lines = (await ask(*bird, "ledges")).splitlines()
        unvisited = [line for line in lines if place_of(line, here) not in visited]
        if not unvisited:
            assert len(lines) == len(visited) == LEDGES, lines
            return
        steps, flights = re.fullmatch(r".*, (\d+) steps?: (.*)\.", unvisited[-1]).groups()
        flown = 0
        for flight in flights.split(", "):
            reply = await ask(*bird, flight)
            flown += int(re.match(r"You fly (\d) steps?\.\n", reply)[1])
        assert flown == int(steps) and "You're on a free ledge" in reply, unvisited[-1]
        here = place_of(unvisited[-1], here)
        visited.add(here)


async def flood(writer):
    while True:
        writer.write(b"ledges\n" * 1000)
        await writer.drain()
        await asyncio.sleep(0.01)


async def play(port):
    reader, writer = await asyncio.open_connection("127.0.0.1", port)
    writer.write(b"Ann\n")
    await reader.readuntil(b"Ann arrives.")
    _, rival = await asyncio.open_connection("127.0.0.1", port)
    rival.write(b"Bo\nstart\nquit\n")
    await reader.readuntil(b"Bo has left the cave.\n")
    await visit_every_ledge((reader, writer))

    await ask(reader, writer, "rest")
    began, lists = time.monotonic(), 0
    flooding = asyncio.create_task(flood(writer))
    while (line := await reader.readline()) != b"You ran out of time, so you rest.\n":
        assert line.startswith(b"Worth "), line
        lists += line.endswith(b"(here).\n")
    took = time.monotonic() - began
    flooding.cancel()
    writer.transport.abort()
    # A turn may run a second over, and the other second is for a busy machine.
    assert took < TURN_SECONDS + 2, took
    print(f"The turn ran out after {took:.2f} s and {lists} lists.")


def main():
    with serving("--rounds", "1000", "--seed", "3", "--turn-time", f"{TURN_SECONDS}s") as port:
        asyncio.run(asyncio.wait_for(play(port), 60))


if __name__ == "__main__":
    main()
