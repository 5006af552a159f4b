# Reviews

## 2027-01-07, at c61f41d: no bug found

All of this was tried on the built server:

- 200 nights of two to five people, some of whom quit, against a separate model of the rules, with
  the largest and smallest seeds among them. Each of 14,798 moves, who heard it and from where,
  54,036 charts and lists of ledges, and every score and verdict matched. Every cave was connected,
  and had 24 ledges.
- Wild birds: the averages in README.md hold, and in 30 nights, people who typed the listed moves
  got the same words. Thirty nights of 1000 rounds at once delayed another night's `chart` by at
  most 31 ms.
- Odd names, routes and options, lines of 256 and 257 bytes, a line finished after 70 seconds, and
  a million moves sent ahead, which didn't cost the sender its dawn.
- A stranger who floods the entrance with `call` and `shoo`, or with arrivals, a player who stops
  reading, 2,000 silent players at once, and a shutdown during a night.

### For the owner to decide

README.md or NOTES.md allows each of these. I saw each one, and each could hurt a player.

1. **A stranger can spoil a flock.** Ann calls a shy bird and waits for a friend. Mal joins, and
   types `shoo`, `start` and `quit`. Ann is left in a night alone, and her friend waits for another.
   Nor is there anything to stop one person from taking two seats, and scouting with one.
2. **A lost connection can't be resumed.** Ann's connection is reset after dusk. When she comes back
   under the same name, she's at the entrance, and her night goes on without her.
3. **`ledges` can send you to a ledge that's taken.** With `--seed 7`, Ann plays `fly sswsss`, `soft`
   and `rest`, and Bo `fly sswsss`, `fly e`, `nest` and `rest`. Her list still begins "Worth 3
   (1 east), 1 step: fly e.", even after a `loud`. This is the open question in NOTES.md. The help
   says "free ledges", and doesn't warn that one may have been taken.
4. **A late move can be played in the next turn.** Bo runs out of time at the end of round 1, and his
   `fly e` arrives just after. It uses up his turn in round 2. A move that's sent twice there is
   played twice.
5. **With `--seed`, anyone can get the map at once.** `call`, `start` and 24 `rest`s show the whole
   cave in 0.01 s, so a player could do that on a second connection during a night.
6. **A player who stops reading can hold a turn after `quit`.** With 40,000 `help`s unread ahead of
   the `quit`, the rival waited 61 s. That only matters with a `--turn-time` over a minute.

## 2027-01-07, at 8d00a94: two bugs found

This review looked where the one above didn't. Everything was tried on the built server.

### Bugs, worst first

**1. A stranger can disconnect someone who is waiting at the entrance, and still reading.**

- *Input:* Default options. Ann joins, and reads steadily at 1 MB a second, as she would over an
  8 Mbit/s link. Mal joins, sends `call\nshoo\n` 5,000 times in one write (50 KB), and reads his own
  replies.
- *Right answer:* Ann stays at the entrance. NOTES.md lets a stranger begin her night or send away
  her bird, but not put her out. Its 64 KB limit is for "a player who stops reading", and she never
  stops.
- *What it did:* After half a second, Ann read "You fell too far behind." and was disconnected. Mal
  stayed, and a new connection could then join as Ann. It happened on every try, also at 100 KB a
  second, and with 50,000 pairs at 5 MB a second. A client that read at the loopback's full speed
  stayed, which may be why the review above didn't see it.

**2. A slow reader who types a line just after dawn loses the scores and the verdict.**

- *Input:* `--seed 7 --rounds 200`. Ann sends `Ann`, `call`, `start` and 200 `loud`s at once. She
  reads 2,000 bytes every 0.1 s, with default socket buffers. After 3 s, while she's still reading
  earlier rounds, she types `chart`.
- *Right answer:* She reads on to the verdict, as she does if she types nothing (154,696 bytes). She
  stays and never stops reading, and NOTES.md says that a dawn with wild birds "is sent whole however
  long the night was".
- *What it did:* Her connection was reset after 129,383 bytes, in the middle of a chart, with no
  dawn and no message. It happened on four tries of four.
- *With a rival, and no moves sent ahead,* it breaks rule 10. With `--seed 7 --rounds 1000`, Ann, Bo,
  two bold birds and a shy one play, and both people rest on every turn. Ann has a 4 KB receive
  buffer (`SO_RCVBUF`), reads the dawn at 4 KB a second, and types `chart` 3 s after her last move.
  Bo read "Bold-1 wins!", and Ann was reset in the middle of the wild birds' moves.
- *How narrow it is:* She lost nothing if she typed after 1 s, or if all that was left fitted in her
  receive buffer, as a 24-round dawn did.

### For the owner to decide

- **On a crowded server, a turn can overrun by more than the second that NOTES.md allows.** With
  1,000 silent people, each in a night with four wild birds, time-outs came up to 2.5 s late, and
  with 3,000, 3.2 s. None came early, and with 1,000, another client waited at most 32 ms.
- **Shy birds often score nothing in a full flock.** Over 24 rounds with four of them, the second and
  third each scored 0 in about one night in five. NOTES.md only promises a score for a bird that's
  alone with a person who rests.

### Tried, and found right

- 5,000 nights with no seed, of 5 to 200 rounds, with one to four wild birds. Every cave was new and
  connected, and had 24 ledges. Replayed on the cave at dawn, the listed moves never met rock, and
  gave the listed scores.
- CRLF, a byte at a time, news during a half-typed line, a half-closed connection, a move cut off
  before its newline (not played), control bytes, and names such as `GET`, `POST` and `rest`.
- A full server, which turned newcomers away and put nobody out of a night. Floods at the prompt for
  a name, of blank lines, and of `ledges` from 20 nights, which delayed another night by under 10 ms.
- 12,000 nights that ended by dawn, `quit`, a long line or a reset, after which the server held under
  4 MB and no extra files. Five people for 1,000 rounds.
- SIGINT, SIGHUP and SIGKILL during a night, each with an immediate restart on the same port, a
  second copy on that port, and a server that was paused for 8 s with a move waiting.
