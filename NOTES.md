# Notes

## Open questions
SPEC.md is a short brief. These were decided without the owner.
- **Do trunks block vines or light?** No. The forest is seen from the side, where a solid trunk would wall the plants off from each other. Trunks stand behind the vines, and are there to be gripped.
- **What is a plant's share of the sun?** Its part of all the rays that fell during the whole round, and not just at the end. The largest share wins, so touching the gap first isn't enough.
- **How far does a stem sag?** It keeps sinking for as long as it's over the limit, until it grips, lands or hangs straight down. It never snaps.

## Rules that must always hold
1. Each ray of sunlight feeds only the first leaf it meets.
2. Growth never spends more sugar than the plant has, and nothing grows for free.
3. A stem sags when the weight beyond its last grip passes the limit, and only then. What's behind the grip never moves.
4. Rivals live by the same rules as the player.
5. A plant is never too poor to grab bark that it has reached.
6. The gap only ever narrows, and the round ends when it shuts.
7. The shares at the end are the light that each plant really caught.
