#!/usr/bin/env python3
"""Bots play whole nights against the built server, over real sockets and all at once.

A bot knows only what it reads. At dawn, each chart that it was shown is compared with the whole
cave, and the scores are worked out again from that picture.
"""
import asyncio
import random
import re

from harness import serving

NIGHTS = 40
STEPS = {"n": (0, -1), "e": (1, 0), "s": (0, 1), "w": (-1, 0)}


def read_picture(rows):
    """Returns the symbol at each spot, with the entrance at (0, 0)."""
    cells = {
        (x // 2, y): row[x:x + 2].strip()
        for y, row in enumerate(rows)
        for x in range(0, len(row), 2)
        if row[x:x + 2].strip()
    }
    spots = {symbol: spot for spot, symbol in cells.items()}
    left, top = spots.get("^") or spots["@"]
    return {(x - left, y - top): symbol for (x, y), symbol in cells.items()}


def routes_from(chart, start):
    """Returns a shortest route to each charted spot that's open."""
    routes, queue = {start: ""}, [start]
    for x, y in queue:
        for letter, (dx, dy) in STEPS.items():
            spot = (x + dx, y + dy)
            if spot not in routes and chart.get(spot, "##") != "##":
                routes[spot] = routes[x, y] + letter
                queue.append(spot)
    return routes


def worths_wanted(prompt):
    """A bot that has no nest by the middle of the night settles for any ledge."""
    number, last, score = map(int, re.findall(r"\d+", prompt)[:3])
    return "123456789" if score == 0 and number > last // 2 else "56789"


def choose_move(chart, worths, last_line, last_move, luck):
    if re.search(f"free ledge worth [{worths}]", last_line):
        return "nest"
    here = next(spot for spot, symbol in chart.items() if symbol == "@")
    routes = routes_from(chart, here)
    if sum(chart[spot] == "?" and len(routes[spot]) <= 5 for spot in routes) > 1:
        return "soft"
    ledges = [spot for spot in routes if chart[spot] in f"?{worths}"]
    edges = [
        (x, y) for x, y in routes
        if any((x + dx, y + dy) not in chart for dx, dy in STEPS.values())
    ]
    if not ledges and last_move != "loud" and any(len(routes[spot]) <= 3 for spot in edges):
        return "loud"
    goals = [spot for spot in ledges or edges if spot != here]
    if not goals:
        return "rest"
    goal = min(goals, key=lambda spot: len(routes[spot]) + 6 * luck.random())
    return "fly " + routes[goal][:6]


async def play(reader, writer, luck):
    """Plays until the server closes. Returns the pictures, and the lines after the last one."""
    pictures, rows, lines, move = [{(0, 0): "@"}], [], [], ""
    while line := (await reader.readline()).decode():
        if line.startswith("  ") or line == "\n":
            rows.append(line.rstrip())
            continue
        if rows:
            pictures.append(read_picture(rows))
            rows, lines = [], []
        assert "bump" not in line and "still your turn" not in line, line
        if "Your turn" in line:
            last_line = lines[-1] if lines else ""
            move = choose_move(pictures[-1], worths_wanted(line), last_line, move, luck)
            writer.write(f"{move}\r\n".encode())
        lines.append(line.rstrip())
    writer.close()
    return pictures, lines


def check(pictures, lines, flock_size):
    *charts, cave = pictures
    reachable = routes_from(cave, (0, 0))
    assert all(spot in reachable for spot in cave if cave[spot] != "##")
    for chart in charts:
        for spot, symbol in chart.items():
            truth = cave[spot]
            if symbol == "@":
                assert truth != "##"
            elif symbol == "?":
                assert truth[-1].isdigit()
            else:
                assert symbol in truth, (spot, symbol, truth)

    scores = {}
    for line in lines[:-1]:
        letter, points = re.match(r"\w+ \((\w)\): (\d+)", line).groups()
        worths = sorted(int(symbol[1]) for symbol in cave.values() if symbol[0] == letter)
        assert int(points) == sum(worths[-3:]), line
        scores[letter] = int(points)
    assert len(scores) == flock_size and max(scores.values()) > 0
    return scores


async def gather_flock(port, size):
    birds = []
    for number in range(size):
        reader, writer = await asyncio.open_connection("127.0.0.1", port)
        writer.write(f"bird{number}\r\n".encode())
        await reader.readuntil(b"At the entrance:")
        birds.append((reader, writer))
    if size < 5:
        writer.write(b"start\r\n")
    await reader.readuntil(b"Dusk")
    return birds


async def play_nights(port):
    flocks = [await gather_flock(port, 2 + night % 4) for night in range(NIGHTS)]
    luck = random.Random(1)
    nights = await asyncio.gather(
        *(asyncio.gather(*(play(*bird, luck) for bird in flock)) for flock in flocks)
    )
    return [[check(*bird, len(night)) for bird in night] for night in nights]


def main():
    with serving() as port:
        nights = asyncio.run(asyncio.wait_for(play_nights(port), 120))
    for night in nights:
        assert all(scores == night[0] for scores in night)
    return nights


if __name__ == "__main__":
    main()
