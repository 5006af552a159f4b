# Notes

## Rules that must always hold
1. Sound never passes through rock. I hear a click when the shortest open path to me is within the click's range, and at no other time.
2. My chart holds nothing that I haven't heard or touched, and it never lies about the cave.
3. Every ledge can be reached from the entrance.
4. Until dawn, a rival who can't hear me is sent nothing of where I am or what I did, except by finding my nests. This is about what is sent, and not when: how long a turn takes is no secret.
5. Nobody moves out of turn or flies through rock. A move that's refused, like asking for `ledges`, costs no turn, buys no time and changes nothing in the game.
6. Nobody takes my nest, and the nests decide the score at dawn.
7. If I stay, dawn always comes. A rival who goes silent or leaves can't hold up the night, and a night never waits on a wild bird.
8. Each bird that stays gets exactly one turn in each round, whoever leaves or runs out of time. Of any two, the earlier seat moves first in odd rounds, and the later seat in even rounds.
9. If I stay and keep reading, no rival is shown the dawn of my night without me, and I see the whole of it, whatever I type after it, within the limit that README.md gives.
10. A wild bird can't cheat. If two nights have looked alike from its seat, it makes the same move in both, however the caves, the seeds or its rivals' places differ.
11. If people took the wild birds' seats and typed the moves that are listed at dawn, I'd read the same from dusk to the verdict, but for the names and those lists.
12. If I fly a route from `ledges` as it's written, I end on that ledge in that many steps, and never bump into rock.
13. While I keep reading, nothing that others do at the entrance disconnects me, unless I read so slowly that I miss three turns in a row, since a turn never waits for me to read (README.md gives that limit). I never lose a reply to my own line, or any news from dusk on, and once I've caught up, the last list that I read of who's at the entrance is true.

## Other rules

### Names and commands
- A person's name is 1 to 16 ASCII letters or digits, and is unique among those who are waiting, whatever its case. `nobody`, in any case, is refused as if it were taken. `chart`, `help` and `quit` work at the prompt for a name too, so they're the only commands that can't be names. Any other line there that isn't a name, even a blank one, ends the connection, and so does a minute's silence.
- Commands can be in either case. Once a player has a name, a blank line is ignored and an unknown command gets a hint. A line over 256 bytes ends the connection.
- A route can be written as `e3 n2`, `eeenn` or `east 3 north 2`. One of more than six steps is refused, and a bump into rock uses up the turn.
- After dusk, `call` and `shoo` are refused and cost no turn. A `call` for anything but `bold` or `shy` gets its hint at any time, as a bad route does.

### The entrance
- There's one entrance, open to all, and anyone there may `start`, `call` or `shoo`. So a stranger can begin my night or send away the bird that I called, and one person can take several seats.
- A wild bird takes the lowest number that's free for its kind in its flock. They all go when the last person leaves the entrance.
- The letters go by seat, and so does the order of names at dusk and among ties at dawn.

### The night
- Birds don't block or sense each other, and may share a spot. A bird that's on a ledge notices a rival nesting there.
- A listener is told who clicked, and whether softly or loudly. Every player is told whose turn it is and who has left, however far off they are.
- A bird may build any number of nests. Those beyond its best three only keep rivals off.
- When a bird ends a round and begins the next, those are two turns: each is announced, has the full time, and is a miss of its own if it's missed. A move that comes too late for the first is played in the second.
- A player who quits, is dropped or loses the connection can't come back, but keeps their nests, and can still win. The night goes on while a person is left in it, even alone. It ends, unscored, when the last person goes.
- A route from `ledges` keeps to the spots that my chart shows as open, ledges and nests among them. So the cave may have a shorter one, and "no route" means none on my chart. Where routes are equally short, each step prefers north, then east, south and west.
- `ledges` lists those with the fewest steps first and those with no route last. Ties go to the one further north, then further west.
- With `--seed`, the same flock and the same moves by its people give the same night, whatever else the server is doing.

### Wild birds
- Over 24 rounds against one person who only rests, on seeds 1 to 100, a lone bold bird has to average at least 19 points and a shy one 17, and neither may ever score 0. Four of one kind have to average at least 44 between them if they're bold, or 32 if they're shy, and none may score 0 on more than 5 seeds.
- Wild birds don't hold up other nights noticeably. A thousand rounds with four of them, and a person who answers at once, take under 20 seconds.

### Connections
- I'm sent all that others do at the entrance until it's 64 KB ahead of me, and then only the latest piece. I'm taken to read 10 KB of it a second, and none while my system has yet to take what it was sent.
- A player who stops reading is disconnected, after a minute's stall, or a second after 64 KB is waiting or the server reads their `quit`. A `quit` that's queued behind replies that its sender isn't reading may wait out the minute. Two things don't count toward those 64 KB: what others did at the entrance, and the news that ends a night with wild birds, whose dawn is sent whole however long it is.
- Whatever I type after my last message is ignored, and a goodbye gets the same time to be read as a dawn does. After a line that's too long, that time is a minute of my silence, however much my system is still taking.
- Nothing is saved, so stopping the server ends every night, unscored, within 4 seconds. From then on a move is ignored, no turn runs out, and nobody is told who leaves. A dawn that had already come is still sent to everyone who reads it in that time.
