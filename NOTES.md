# Notes

## Open questions
SPEC.md is a short brief, so these were decided here. The owner may want them otherwise.
- Whose is "its range"? It's taken to be the sound's: a loud click carries further than a soft one, and all birds hear equally well.
- May a bird learn the cave once the game is over? It's taken that it may: the whole cave is shown at dawn, apart from any chart.
- May a player who loses the connection come back? Not to the same night, since there are no accounts to tell who they are.

## Rules that must always hold
1. Sound never passes through rock. I hear a click when the shortest open path to me is within its range, and at no other time.
2. My chart holds nothing that I haven't heard or touched, and it never lies about the cave.
3. Every ledge can be reached from the entrance.
4. A rival who can't hear me learns nothing of where I am or what I did.
5. Nobody moves out of turn or flies through rock, and a move that's refused costs me nothing.
6. Nobody takes my nest, and the nests decide the score at dawn.
7. Dawn always comes: a rival who goes silent or leaves can't hold up the night.
