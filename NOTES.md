# Notes

## Open questions
- Should a slow reader's first turns wait until she has read the dusk? For now they don't. After a flood at the entrance, 64 KB of old news can be ahead of it, or a whole receive buffer if she reads under 10 KB a second. If that takes her three turns to read, as at 4 KB a second with `--turn-time 5s`, she's dropped for missing them, which strains rule 16. Waiting for her would strain rule 7.

## Rules that must always hold
1. Sound never passes through rock. I hear a click when the shortest open path to me is within the click's range, and at no other time.
2. My chart holds nothing that I haven't heard or touched, and it never lies about the cave.
3. Every ledge can be reached from the entrance.
4. Until dawn, a rival who can't hear me is sent nothing of where I am or what I did, except by finding my nests. This is about what is sent, and not when: how long a turn takes is no secret.
5. Nobody moves out of turn or flies through rock, and a move that's refused costs me nothing.
6. Nobody takes my nest, and the nests decide the score at dawn.
7. If I stay, dawn always comes: a rival who goes silent or leaves can't hold up the night.
8. If I stay, I get exactly one turn in each round, whoever leaves or runs out of time.
9. Of any two birds that stay, the earlier seat moves first in odd rounds, and the later seat in even rounds.
10. If a rival is shown the dawn of my night while I'm in it and reading, so am I.
11. A wild bird can't cheat. If two nights have looked alike from its seat, it makes the same move in both, however the caves, the seeds or its rivals' places differ.
12. If people took the wild birds' seats and typed the moves that are listed at dawn, I'd read the same from dusk to the verdict, but for the names and those lists.
13. A night never waits on a wild bird, whoever leaves or runs out of time.
14. If I fly a route from `ledges` as it's written, I end on that ledge in that many steps, and never bump into rock.
15. Asking for `ledges` costs no turn, buys no time and changes nothing in the game.
16. While I keep reading, nothing that others do at the entrance disconnects me. I never lose a reply to my own line, or any news from dusk on, and once I've caught up, the last list that I read of who's at the entrance is true.
17. If I stay and keep reading, I see the whole dawn, whatever I type after it, within the limit that README.md gives.

## Other rules
- A person's name is 1 to 16 ASCII letters or digits, and is unique among those who are waiting, whatever its case. `nobody`, in any case, is refused as if it were taken. A name can't be `chart`, `help` or `quit`, which work at the prompt for a name too, but it can be `start`, `call`, `shoo` or `ledges`. Any other line there that isn't a name, even a blank one, ends the connection, and so does a minute's silence.
- There's one entrance, open to all, and anyone there may `start`, `call` or `shoo`. So a stranger can begin my night or send away the bird that I called, and one person can take several seats.
- In a flood at the entrance, I'm spared news that's out of date. I'm sent all that others do there until it's 64 KB ahead of me, and then only the latest piece. I'm taken to read 10 KB of it a second, and none while my system has yet to take what it was sent. So a flood doesn't put out someone who has stopped reading either, unless a write to her stalls.
- A wild bird takes the lowest number that's free for its kind in its flock, and `shoo` sends away the one that came last. They all go when the last person leaves the entrance.
- After dusk, `call` and `shoo` are refused and cost no turn. A `call` for anything but `bold` or `shy` gets its hint at any time, as a bad route does.
- Over 24 rounds against one person who only rests, on seeds 1 to 100, a bold bird averages at least 19 points and a shy one 17, and neither ever scores 0.
- With four birds of one kind in such a night, none scores 0 on more than 5 of those seeds, and their scores add up to an average of at least 44 if they're bold, or 32 if they're shy.
- With `--seed`, the same flock and the same moves by its people give the same night, whatever else the server is doing.
- Wild birds don't hold up other nights noticeably. A thousand rounds with four of them, and a person who answers at once, take under 20 seconds.
- Seats go by order of arrival, and so do the letters and the order of names at dusk and among ties at dawn.
- The bird that ends a round also begins the next. Those are two turns: each is announced, has the full time, and is a miss of its own if it's missed. A move that comes too late for the first is played in the second.
- Commands can be in either case. Once a player has a name, a blank line is ignored and an unknown command gets a hint. A line over 256 bytes ends the connection.
- A route can be written as `e3 n2`, `eeenn` or `east 3 north 2`. One of more than six steps is refused, and a bump into rock uses up the turn.
- A ledge stays listed until my chart shows its nest, since dropping it sooner would break rule 4. The help warns of this.
- A route from `ledges` keeps to the spots that my chart shows as open, ledges and nests among them, since a way through the blank would tell me of passages that I haven't heard. So the cave may have a shorter one, and "no route" means none on my chart.
- Where routes to a ledge are equally short, each step prefers north, then east, south and west. The ledges with the fewest steps come first and those with no route last, and ties go to the one further north, then further west.
- Birds don't block or sense each other, and may share a spot. A bird that's on a ledge notices a rival nesting there.
- A click's range is the sound's, so all birds hear equally well. A listener is told who clicked, and whether softly or loudly.
- A bird may build any number of nests. Those beyond its best three only keep rivals off.
- Birds that tie share the win. If nobody nested, nobody wins.
- A player who runs out of time rests, never before the limit and up to a second after it, with up to 1,000 nights that are silent from dusk, or 500 of any kind. The third miss in a row ends that player's connection.
- Every player is told whose turn it is and who has left, however far off they are.
- A lost connection ends a player's night, and there's no coming back to it.
- A player who leaves keeps their nests, and can still win. The night goes on while a person is left in it, even alone. It ends, unscored, when the last person leaves or is dropped.
- A player who stops reading is disconnected, after a minute's stall, or a second after 64 KB is waiting or the server reads their `quit`. What others did at the entrance doesn't count toward those 64 KB. A `quit` that's queued behind replies that its sender isn't reading may wait out the minute.
- In a night with wild birds, the news that ends it doesn't count toward those 64 KB, so its dawn is sent whole however long the night was.
- Whatever I type after my last message is ignored, and a goodbye gets the same time to be read as a dawn does. After a line that's too long, that time is a minute of my silence, however much my system is still taking.
- Connections close at dawn, as soon as the verdict has been read. Nothing is saved, so stopping the server ends every night, unscored, within 4 seconds. From then on a move is ignored, no turn runs out, and nobody is told who leaves. A dawn that had already come is still sent to everyone who reads it in that time.
