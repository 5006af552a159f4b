# Reviews

## 2027-01-07, at c61f41d: no bug found

All of this was tried on the built server:

- 200 nights of two to five people, some of whom quit, against a separate model of the rules, with
  the largest and smallest seeds among them. Each of 14,798 moves, who heard it and from where,
  54,036 charts and lists of ledges, and every score and verdict matched. Every cave was connected,
  and had 24 ledges.
- Wild birds: the averages in README.md hold, and in 30 nights, people who typed the listed moves
  got the same words. Thirty nights of 1000 rounds at once delayed another night's `chart` by at
  most 31 ms.
- Odd names, routes and options, lines of 256 and 257 bytes, a line finished after 70 seconds, and
  a million moves sent ahead, which didn't cost the sender its dawn.
- A stranger who floods the entrance with `call` and `shoo`, or with arrivals, a player who stops
  reading, 2,000 silent players at once, and a shutdown during a night.

### For the owner to decide

README.md or NOTES.md allows each of these. I saw each one, and each could hurt a player.

1. **A stranger can spoil a flock.** Ann calls a shy bird and waits for a friend. Mal joins, and
   types `shoo`, `start` and `quit`. Ann is left in a night alone, and her friend waits for another.
   Nor is there anything to stop one person from taking two seats, and scouting with one.
2. **A lost connection can't be resumed.** Ann's connection is reset after dusk. When she comes back
   under the same name, she's at the entrance, and her night goes on without her.
3. **`ledges` can send you to a ledge that's taken.** With `--seed 7`, Ann plays `fly sswsss`, `soft`
   and `rest`, and Bo `fly sswsss`, `fly e`, `nest` and `rest`. Her list still begins "Worth 3
   (1 east), 1 step: fly e.", even after a `loud`. This is the open question in NOTES.md. The help
   says "free ledges", and doesn't warn that one may have been taken.
4. **A late move can be played in the next turn.** Bo runs out of time at the end of round 1, and his
   `fly e` arrives just after. It uses up his turn in round 2. A move that's sent twice there is
   played twice.
5. **With `--seed`, anyone can get the map at once.** `call`, `start` and 24 `rest`s show the whole
   cave in 0.01 s, so a player could do that on a second connection during a night.
6. **A player who stops reading can hold a turn after `quit`.** With 40,000 `help`s unread ahead of
   the `quit`, the rival waited 61 s. That only matters with a `--turn-time` over a minute.
