# Notes

## Open questions
SPEC.md is a short brief, so these were decided here. The owner may want them otherwise.
- Whose is "its range"? It's taken to be the sound's: a loud click carries further than a soft one, and all birds hear equally well.
- May a bird learn the cave once the game is over? It's taken that it may: the whole cave is shown at dawn, apart from any chart.
- May a player who loses the connection come back? Not to the same night, since there are no accounts to tell who they are.
- Should the order of turns be evened out? It's the order of arrival, so the earlier seat wins a dead heat for a ledge. Among identical bots, the first of five seats averaged 12 points and the last 7.5.
- Should the time that a turn takes be hidden? It isn't: the next turn is announced at once, so a rival out of range can tell a quick move from a slow one or a time-out. The server also takes some 30 µs longer over a loud click than over a rest. Both fall short of rule 4. Hiding them would make every turn last its full limit.
- Should players choose who they play with? They can't: anyone who connects joins the one flock that's gathering. So a stranger can `start` my night before my friends arrive, and one person can take several seats and pool their charts. The alternative is a password for each flock, or a `start` from every bird.
- Is `--seed` meant for contests? It's taken to be for practice. Every night then has the same cave, so anyone can rest through a spare night and read the whole map at its dawn. The alternative is to show no map when there's a seed.

## Rules that must always hold
1. Sound never passes through rock. I hear a click when the shortest open path to me is within its range, and at no other time.
2. My chart holds nothing that I haven't heard or touched, and it never lies about the cave.
3. Every ledge can be reached from the entrance.
4. A rival who can't hear me learns nothing of where I am or what I did, except by finding my nests.
5. Nobody moves out of turn or flies through rock, and a move that's refused costs me nothing.
6. Nobody takes my nest, and the nests decide the score at dawn.
7. Dawn always comes: a rival who goes silent or leaves can't hold up the night.
8. If I stay, I get exactly one turn in each round.

## Other rules
- A name is 1 to 16 ASCII letters or digits, and is unique among those who are waiting, whatever its case. It can't be `chart`, `help` or `quit`, which work at the prompt for a name too. Any other line there that isn't a name, even a blank one, ends the connection, and so does a minute's silence.
- Commands can be in either case. Once a player has a name, a blank line is ignored and an unknown command gets a hint. A line over 256 bytes ends the connection.
- A route can be written as `e3 n2`, `eeenn` or `east 3 north 2`. One of more than six steps is refused, and a bump into rock uses up the turn.
- Birds don't block or sense each other, and may share a spot. A bird that's on a ledge notices a rival nesting there.
- A listener is told who clicked, and whether softly or loudly.
- A bird may build any number of nests. Those beyond its best three only keep rivals off.
- Birds that tie share the win. If nobody nested, nobody wins.
- A player who runs out of time rests, up to a second after the limit. The third miss in a row ends that player's connection.
- Every player is told whose turn it is and who has left, however far off they are.
- A player who leaves keeps their nests, and can still win. The night goes on for whoever is left, even one bird.
- A player who stops reading is disconnected, after a minute's stall, or a second after 64 KB of news is waiting or the server reads their `quit`.
- Connections close at dawn. Nothing is saved, so stopping the server ends every night, unscored.
