# Clicks in the Cave

A race through an unseen cave for two to five players, over plain TCP. SPEC.md has the brief.
