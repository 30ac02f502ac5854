# Notes

## Open questions
SPEC.md is a short brief. These were decided without the owner.
- **Do trunks block vines or light?** No. The forest is seen from the side, where a solid trunk would wall the plants off from each other. Trunks stand behind the vines, and are there to be gripped.
- **What is a plant's share of the sun?** Its part of all the rays that fell during the whole round, and not just at the end. The largest share wins, so touching the gap first isn't enough. Counting only the last ten seconds would change the winner in two rounds of five.
- **How far does a stem sag?** It keeps sinking for as long as it's over the limit, until it grips, lands or hangs straight down. It never snaps.
- **Should the seedbeds be equally good?** They aren't, and are dealt at random. In 2,000 rounds between computer players, the four beds won 21%, 34%, 16% and 28%, from left to right. The alternative is to rebalance them, or always to give the player the same one.
- **Should the race keep to the wall clock on a terminal that can't keep up?** It doesn't. It slows down for every plant alike, so that nothing happens unseen. At 80 by 24 in true color, that's on a link of less than about 150 KB a second. The alternative is to skip frames.

## Rules that must always hold
1. Each ray of sunlight feeds only the first leaf it meets.
2. Growth never spends more sugar than the plant has, and nothing grows for free.
3. A stem sags when the weight beyond its last grip passes the limit, and only then. What's behind the grip never moves.
4. Rivals live by the same rules as the player.
5. A plant is never too poor to grab bark that it has reached.
6. The gap only ever narrows, and the round ends when it shuts.
7. The shares at the end are the light that each plant really caught.

## Other rules
- A stem that touches the floor takes root there, which counts as a grip and is free.
- A sagging segment keeps leaning the way that it did. An upright one falls to the right, or to the left at the forest's right side, which holds nothing up.
- Growth and leaves always leave the price of one grip unspent.
- A seedling starts with a short stem, one leaf and the rest of its seed's sugar, at a creep. The four seedbeds are dealt out at random.
- Leaves come out on alternate sides, at least three segments apart. They take half a second to open, cost nothing to keep and never fall.
- Asking for a leaf again while saving up for it calls it off.
- Of two leaves at the same height, the newer is on top. If they're the same age too, the plant that's listed first gets the ray.
- A plant's leaves shade each other. Stems and wood cast no shade, and vines can't block or grip each other.
- The sun drifts from left to right. A few weak rays come straight down everywhere, and count toward the shares. A leaf is drawn dull unless light from the gap reaches it.
- A tip that meets the roof, the floor or a side turns to slide along it. It comes right down onto the floor first, so it takes root there.
- A rival gives at most five commands a second. Ivy is steady, Bindweed takes on more weight than it can bear, and Fig unfolds a leaf for any gain. One with no good trip makes for the nearest bark, but in the last 30 seconds it may stay put.
- Places go by the exact count of rays, and plants that tie share a place. Shares are rounded separately, so they may not add up to 100.
- The arrow stops at the floor and the sides, and goes beside the tip if there's no room ahead.
- The screen shows sugar in tens: a ray earns 2 of those a second.
- N goes to the forest with the next number. R and N do nothing in mid-race, Alt with a key counts as Esc alone, and no key that plays the game dismisses the portrait.
- The forest is the same at any terminal size, and is scaled to fit. Nothing is saved.
