#!/usr/bin/env python3
"""One person plays the longest night against four wild birds, on the built server.

Meanwhile a player in another night keeps looking at a chart, and mustn't be kept waiting.
"""
import asyncio
import time

from harness import serving

ROUNDS = 1000
WILD_BIRDS = ["Bold-1", "Bold-2", "Shy-1", "Shy-2"]


async def begin_night(port, lines):
    reader, writer = await asyncio.open_connection("127.0.0.1", port)
    writer.write(lines)
    await reader.readuntil(b"Your turn, with a score of 0.\n")
    return reader, writer


async def click_until_dawn(port):
    reader, writer = await begin_night(port, b"Ann\ncall\ncall\ncall shy\ncall shy\n")
    writer.write(b"loud\n")
    lines = []
    while line := (await reader.readline()).decode():
        if "Your turn" in line:
            writer.write(b"loud\n")
        lines.append(line.rstrip())
    writer.close()
    return lines[lines.index("Dawn. Light fills the cave.") + 1:]


def check(dawn):
    cave, lists, standings, verdict = dawn[:-10], dawn[-10:-6], dawn[-6:-1], dawn[-1]
    assert "".join(cave).count("^") == 1
    for name, line in zip(WILD_BIRDS, lists):
        assert line.startswith(f"{name} played: ") and line.endswith(".")
        assert len(line.split(", ")) == ROUNDS
    assert sorted(line.split()[0] for line in standings) == ["Ann", *WILD_BIRDS]
    assert verdict.endswith((" wins!", " share the win!"))


async def play_nights(port):
    reader, writer = await begin_night(port, b"Bo\ncall\nstart\n")
    long_night = asyncio.create_task(click_until_dawn(port))
    longest_wait = 0
    while not long_night.done():
        asked = time.monotonic()
        writer.write(b"chart\n")
        assert await reader.readline() == b"  @\n"
        longest_wait = max(longest_wait, time.monotonic() - asked)
        await asyncio.sleep(0.01)
    writer.close()
    check(long_night.result())
    assert longest_wait < 1, longest_wait
    print(f"The other night waited at most {longest_wait * 1000:.0f} ms.")


def main():
    with serving("--rounds", str(ROUNDS), "--seed", "3") as port:
        asyncio.run(asyncio.wait_for(play_nights(port), 20))


if __name__ == "__main__":
    main()
