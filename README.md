# Clicks in the Cave

A race through an unseen cave for two to five players, over plain TCP. You're a swiftlet. Click to
chart the passages, fly to the best ledges, and nest before a rival does. But every click that shows
you the walls also tells the rivals nearby something.

## Running it

    stet build
    tmp/main --listen 127.0.0.1:9000

Each player connects with any line client, such as `nc 127.0.0.1 9000`, and types a name. Anyone who
is waiting may type `start` once there are two, and a fifth arrival starts the night at once. Those
who come later gather for another night, which runs alongside.

| Option | Default | |
|-|-|-|
| `--rounds N` | 24 | how many turns each bird gets before dawn, up to 1000 |
| `--turn-time TIME` | 60s | how long a player has for a turn |
| `--seed N` | none | gives every night the same cave |

## Playing

On your turn, do one of these. `chart`, `help` and `quit` work at any time, and cost no turn.

| Move | What it does |
|-|-|
| `fly e3 n2` | Flies a route of up to 6 steps, silently, and charts what you touch. Rock stops you. |
| `soft` | Charts 5 steps around you, with each ledge's worth and nest. It's heard 10 steps away. |
| `loud` | Charts 11 steps around you, but shows new ledges only as `?`. It's heard 22 steps away. |
| `nest` | Builds on the ledge that you're on, if it's free. |
| `rest` | Does nothing. |

Steps are counted along open passages, so a thin wall can hide you. A rival who hears you learns the
side that the sound came from, the last 4 steps of its way, and any ledges within 5 steps of you
whose echo reaches that far. Ledges are worth 1 to 9, and tend to be better further in. At dawn the
cave is shown, and each bird scores its best three nests.

With `--seed 3`, the first player's `soft` gives this:

    Steps to the wall: north 1, east 2, south 2, west too far to tell.
              ##  ####
            ##. ##. . ##
        ####. . . . . ##
      . . . . . @ . . ##
        ########. . . . .
              ##. . ####
                ##. ##
                  .

`@` is you, `.` a passage, `##` rock, `^` the entrance, `?` a ledge, a digit a ledge's worth, and
`A` to `E` a bird's nest. North is up, and what's blank is unknown.

## What's proved

- A rival hears a click exactly when there's a path to it through open passages, no longer than the
  click's range.
- A chart starts with only the entrance, and changes only at spots that its owner touches, or hears
  within a click's range. Every mark on it is true, though a ledge may since have been taken.
- Every ledge of every cave that's dug is reachable from the entrance.
- A bird moves only by its own flight, which follows its route until the first rock.
- A move is refused only out of turn, or for a nest that isn't on a free ledge. A refused move
  changes nothing in the game.
- No move removes a nest or changes its owner, and a nest is only added where its builder is.
- Every move brings dawn closer, and the turn never belongs to a bird that has left.

Those proofs are about the game's state, in src/game.stet and the modules below it, for calls that
return. These are only tested:

- what each player is sent, including that a distant rival reads nothing of your moves
- bearings, distances to walls, which spots make up a scrap, and that a faint sound hides a worth
- scores, reading commands, gathering flocks, time limits and disconnections

src/main.tests runs the server on a simulated network. In test/flocks.py, bots play forty nights at
once against the built server, and check their charts and scores against the cave at dawn.

## The code

| Files in src/ | Their job |
|-|-|
| grid, paths, digging, cave | the cave, and shortest paths through it |
| sound, flight, chart, bird | what a bird hears, touches and knows |
| turns, game, score | the rules |
| command, picture, narration, player, night | what players type, and who is told what |
| roost, talk, main | the shared state, the connections and the options |
