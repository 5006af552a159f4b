# Clicks in the Cave

This is the server for a game of two to five players, who connect over plain TCP and type their
moves. You're a swiftlet in a cave that you can't see. You click to chart the passages, fly to the
best ledges, and try to nest before a rival does. But every click that shows you the walls also
tells the rivals nearby something. If you're alone, the server can play your rivals.

## A first night

Build the server and start it. These options give a short night in a known cave.

    stet build
    tmp/main --listen 127.0.0.1:9000 --seed 7 --rounds 5

In another terminal, connect with any line client, such as `nc 127.0.0.1 9000`. Type the lines that
are marked with `>` here, without the mark. `[...]` stands for text that's left out.

    Clicks in the Cave. What is your name?
    > Ann
    [...]
    Waiting for a rival. Type `call` for a wild one.
    > call
    Bold-1 arrives. At the entrance: Ann, Bold-1.
    Type `start` to begin, or wait for more birds.
    > start
    Dusk. You're at the entrance, in the dark. The flock: Ann (A), Bold-1 (B).
    Round 1 of 5. Your turn, with a score of 0.
    > fly sswsss
    You fly 6 steps.
    [...]
    You hear Bold-1's loud click, from the north.
    [...]
    Round 2 of 5. Your turn, with a score of 0.
    > soft
    Steps to the wall: north too far to tell, east 1, south too far to tell, west 0.
            . ^
          . . .
          ##. . ##
          ##. ##
          ##. ##
        ####@ 3 ##
      ##. 5 . . ##
      ##. . . . . ##
        . . . . ##
          . . 3
            .
    Round 3 of 5. Your turn, with a score of 0.
    > ledges
    Worth 3 (1 east), 1 step: fly e.
    Worth 5 (1 west, 1 south), 2 steps: fly sw.
    Worth 3 (1 east, 4 south), 5 steps: fly essss.
    > fly sw
    You fly 2 steps.
    [...]
    You're on a free ledge worth 5.
    Round 4 of 5. Your turn, with a score of 0.
    > nest
    You build a nest worth 5.
    [...]
    Round 5 of 5. Your turn, with a score of 5.
    > rest
    You rest.
    [...]
    Dawn. Light fills the cave.
    [...]
    Bold-1 played: loud, fly eeenee, fly eeeee, nest, rest.
    Ann (A): 5
    Bold-1 (B): 2
    Ann wins!

The connection then closes. The server goes on until you stop it, and takes these options.

| Option | Default | What it sets |
|-|-|-|
| `--listen HOST:PORT` | required | where players connect |
| `--rounds N` | 24 | how many turns each bird gets before dawn, from 1 to 1000 |
| `--turn-time TIME` | 60s | how long a player has for a turn, which is at least 1s |
| `--seed N` | none | one cave for every night, for practice |

Don't use `--seed` for a contest, since the map from one dawn gives away every night on that server.

## Playing

Each player connects, types a name, and waits at the entrance. Anyone who is waiting may type
`start` once there are two, and a fifth arrival starts the night at once. Those who come later
gather for another night, which runs alongside.

Seats go by order of arrival. Odd rounds run from the first seat to the last, and even rounds run
back, so the bird that ends one round begins the next. On your turn, make one of these moves.

| Move | What it does |
|-|-|
| `fly e3 n2` | You fly a route of up to 6 steps, silently, and chart what you touch. Rock stops you. |
| `soft` | You chart 5 steps around you, with each ledge's worth and nest. It's heard 10 steps away. |
| `loud` | You chart 11 steps around you, but new ledges show only as `?`. It's heard 22 steps away. |
| `nest` | You build on the ledge that you're on, if it's free. |
| `rest` | You do nothing. |

`chart`, `ledges`, `help` and `quit` work on anyone's turn, and cost no turn. If you run out of
time you rest, and the third miss in a row ends your connection.

On a chart, `@` is you, `.` is a passage, `##` is rock and `^` is the entrance. A ledge is shown by
its worth, or by `?` if you don't know that, and `A` to `E` are the birds' nests. North is up, and
what's blank is unknown.

Steps are counted along open passages, so a thin wall can hide you. A rival who hears you gets a
bearing, which is the side that the sound came from. It also gets a scrap of map, with the last 4
steps of the sound's way, and any ledges within 5 steps of you whose echo reaches that far.

`ledges` counts the dots for you. It lists the ledges that your chart shows as free, nearest first.
Each comes with where it lies from you, and with the shortest route on your chart, cut into flights,
or else "no route". It knows only what your chart does, so a ledge that a rival takes is listed
until you find the nest. The help warns of this.

Ledges are worth 1 to 9, and tend to be better further in. At dawn the whole cave is shown, and each
bird scores its best three nests. The top score wins, and birds that tie share the win. If nobody
nested, nobody wins.

## Wild birds

At the entrance, `call bold` (or just `call`) and `call shy` each add a rival that the server plays,
named `Bold-1`, `Shy-1` and so on. `shoo` sends away the one that came last. They take seats as
people do, play by the same rules, and move at once. A bold one clicks only loudly, and a shy one
only softly.

A wild bird goes only by what a person in its seat would have read. It heads for the ledge, or the
edge of its chart, that promises the most for the turns that it would take, and rests if nothing
promises a better score by dawn. Against a person who only rests, over 24 rounds on seeds 1 to 100,
a bold one averages 20.7 points and a shy one 18.3.

Birds of one kind spread out: the second leans west, the third south and the fourth east. On those
seeds, four bold birds average 72.1 points between them and four shy ones 63.8, and none scores 0 in
more than 2 nights. At dawn, each one's moves are listed as you could have typed them, as Bold-1's
are in the night above.

## On a slow connection, or a crowded server

If others flood the entrance, you keep your place, and are spared the comings and goings that are
out of date.

**A turn never waits for its player to read.** So if you read too slowly, you can miss three turns
and be dropped, after a flood as at any other time. With `--turn-time 5s`, that has been seen after
a flood at 4 KB a second, and not at 8 KB a second.

After dawn, whatever you type is ignored, and the connection closes right after the verdict. The
server can't tell how far you've read, only how much your system has taken. So it waits while that
goes on, and **the limit is a minute in which your system takes nothing.** After that, you may lose
the rest. With a buffer of 128 KB, that can happen if you read under 2 KB a second. Stopping the
server cuts the wait to 4 seconds, and a full server may end it once your system has all the text.

A turn that runs out ends within a second of its limit, and never before. These delays were measured
on one core, with four wild birds in each night.

| Nights at once | At most this late |
|-|-|
| 1,000 whose people are silent from dusk | 0.3 s |
| 10,000 of those | 0.5 s |
| 500 that all run out in the same instant, well into the night | 0.8 s |
| 1,000 of those | 1.4 s |

So the second holds for 1,000 silent nights, and for 500 in the worst case that was found.

## What's proved, and what's only tested

The compiler has proved that the game is fair in these ways, in any cave and whatever the players
do. Every ledge can be reached. You hear a click only if it can get to you through open passages,
and your chart holds only what you've heard or touched. Nobody moves out of turn, flies through rock
or takes your nest, and your score is your three best nests. Until dawn, a rival who can't hear you
is told nothing of where you've been, except by finding your nests. A wild bird chooses its move
without seeing the cave or anyone else's chart.

The proofs are about the rules, and about who is told what. The connections, the clock and the
wording are only tested. The lists below say exactly what's proved, and the gaps come after them.

### The cave and its sounds

- Every ledge of every cave that's dug is reachable from the entrance.
- A rival hears a click exactly when there's a path to it through open passages, no longer than the
  click's range. Its bearing is the sides that the shortest paths come from. Its scrap is exactly
  the last 4 steps of those paths and the ledges described above, and never gives a worth or a nest.
- A caller's distances to the walls are true.
- A chart starts with only the entrance. A move charts every spot that the owner touches or hears,
  and changes no other. No mark is rubbed out or fades to `?`. Every mark is true, though a ledge
  may since have been taken, unless it's the one that you're on.

### Moves, turns and scores

- A bird moves only by its own flight, which follows its route until the first rock.
- A move is refused only out of turn, or for a nest that isn't on a free ledge. A refused move, or a
  look at your chart or your list of ledges, changes nothing in the game, and no rival is told of
  it. It buys no time either, though that's proved only in part (see "The gaps").
- Each ledge that `ledges` lists is where it's said to be, and any worth that's given is true. If
  you fly the flights of a listed route, you end on that ledge in that many steps, and never bump
  into rock.
- No move removes a nest or changes its owner, and a nest is only added where its builder is.
- Each bird that stays gets exactly one turn in each round, whoever leaves or runs out of time. Of
  any two, the earlier seat moves first in odd rounds, and the later seat in even rounds. Every move
  and time-out brings dawn closer, and the turn never belongs to a bird that has left.
- A score is its bird's three best nests. The standings list every bird once, best first. The
  winners are the birds with the top score, unless nobody nested.

### What a player is sent

- After a move, the mover gets a true report and its own chart. A rival who heard it gets a bearing,
  and its own chart if that changed. Each player who's present is then told whose turn it is, or
  that it's dawn, and nothing else.
- Your news is addressed to you, and is marked as your last only at dawn or when you're dropped.
- Until dawn, what you read depends only on what you hear and touch, your own nests, the names,
  whose turn it is, and who leaves or runs out of time. The proof, in src/privacy.stet, compares two
  nights of one flock, in any two caves with their entrance at the same spot. They read the same to
  you at dusk, and they still do, word for word:
  - after a rival makes a move that you don't hear, even a different one in each night, unless it
    nests on the ledge that you're on in only one of them
  - after clicks that give you the same bearing and scrap, wherever they were made
  - after your own move or its refusal, if the caves differ only where it doesn't reach, or in the
    worths and nests that a loud click leaves out
  - after anyone looks at a chart, lists ledges, leaves or runs out of time, or a rival's move is
    refused

### What wild birds do

- The rules above hold for a move whether a person or a wild bird makes it.
- The move that a wild bird chooses depends only on its name (its kind and number), the round, the
  night's length, what its own nests are worth, and its own spot and chart as seen from the entrance.
- That move is never refused. A bold one never chooses a soft click, nor a shy one a loud click.
- Playing the wild birds' turns comes to an end, at a person's turn or with the night over. It takes
  no bird out of the night and costs no person a turn, and the next turn's time starts afresh.
- A night is over just when every bird that stayed has had all its turns, or no person is left.
- Each move of a wild bird is recorded for dawn, in order, and no move of a person's is.

### The gaps

Several rules in these lists share a gap. After anything happens in a night, the server plays any
wild birds' turns that have come. It's only tested that this step plays the moves that they chose
and does nothing else: that it tells you nothing more, and doesn't restart your turn's clock after a
look or a refused move.

The proofs cover src/night.stet and the modules that it uses, and end at the messages that it hands
over. They don't rule out a panic. They say nothing of how long things take, and you can see how
long a rival takes over a turn. These too are only tested:

- that each message reaches its own player's connection, and that nights are kept apart
- that the words and pictures say what was decided, including the cave and the verdict at dawn
- that the ranges are 10 and 22, and that a flight is at most 6 steps
- that `ledges` lists just the ledges that your chart shows as free, in order, and gives the
  shortest route on your chart whenever there is one
- that a cave has enough ledges, with better ones further in, and that each night gets a new one
- that a late turn is ended when its time is up and no sooner, even in a crowd, so that dawn does come
- that a flood at the entrance costs you only old comings and goings, and that typing after dawn
  costs you nothing
- that a night ends alike for all who are in it and reading, even as the server stops
- that the wild birds' turns are played after everything that happens in a night
- that all that a wild bird goes by can be read from the words for its seat
- that dawn lists all of a wild bird's moves, that people who typed them would give you the same
  night, and that a seed repeats it
- how well wild birds score, that they spread out, how quickly they play, and that a long dawn is
  sent whole
- reading commands, refusing names, gathering flocks, calling and shooing, and disconnections

### The tests

`stet prove` checks the proofs, and `stet test --scripts` runs the tests.

src/roost.tests compares every word of four nights at once with a plain referee, src/referee.tests.
Its wild birds play as people do, from just the words that they're sent (src/reader.tests).
src/privacy.tests plays whole nights of three to five birds twice, changing what one of them can't
know. The tests in src/scenes/ run the server on a simulated network, with a file for each subject.

The scripts run the built server, which test/harness.py starts and stops for them.

- In test/flocks.py, bots play forty nights at once, and check their charts and scores against the
  cave at dawn.
- test/long_night.py times a thousand rounds with four wild birds.
- test/all_ledges.py flies to every ledge of a cave by typing its listed route, and checks that a
  flood of `ledges` buys no time.
- test/slow_readers.py reads slowly through floods and dawns.
- test/crowd.py times the turns of a thousand silent nights.
- test/options.py tries bad options, and a port that's in use.
- slow/late_typing.py tries the minute's limit. It takes some minutes, so run it by hand, as
  `PROGRAM=tmp/main slow/late_typing.py`.

## The code

| Files in src/ | Their job |
|-|-|
| grid, digging, cave | the cave |
| paths | distances through it, and the routes that `ledges` lists and wild birds fly |
| sound, flight, chart, bird | what a bird hears, touches and knows |
| turns, game, score | the rules |
| sheet, view | a chart laid out in rows, and the view of it that `ledges` and wild birds go by |
| ledges, proofs/ledges | the list of free ledges, and the proof that its routes can be flown |
| wild | how a wild bird chooses its move |
| news, night | who is told what |
| privacy, proofs/privacy | the proof that nobody is told more and no wild bird cheats, and its lemmas |
| command, narration, picture | what players type, and the words and pictures that they read |
| player, entrance | names, and the flock that's gathering |
| outbox | what's queued for a person, what a slow reader is spared, and when one is put out |
| timekeeping | ending the turns that run out |
| roost, talk, main | the shared state, the connections and the options |
