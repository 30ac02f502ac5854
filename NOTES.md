# Notes

## Open questions
None.

## Rules that must always hold
1. Each ray of sunlight feeds only the first leaf it meets.
2. However many shoots grow at once, the plant never spends sugar that it hasn't got, and nothing grows for free.
3. A shoot sags when its own weight beyond its last grip passes the limit, and only then. What's behind the grip never moves, so a shoot never comes away from where it branched.
4. Rivals live by the same rules as the player.
5. A plant is never too poor to grab bark that it has reached: every loose tip can afford to grip.
6. The gap only ever narrows, and the round ends when it shuts.
7. The shares at the end are the light that each plant really caught.
8. A shoot that's left alone never lengthens to a weight over 24, or along the floor.
9. Pruning changes neither the plant's sugar nor the light that it has already caught.
10. A leaf that's been cut off feeds nothing and shades nothing.
11. A terminal that can't keep up slows the race, for every plant alike, so that nothing happens unseen. The race never hurries to catch up.
12. The same keys at the same ticks give the same race, on any terminal.
13. On a screen of 50 by 23 or more, neither the welcome nor a warning covers the player's @.

## Shoots
- A plant has up to five shoots, numbered in the order they began, and one is steered. Turning, the pace, a grip and a leaf are for that one alone.
- B starts a shoot at the steered shoot's last grip on bark, or at its base if it has none. Taking root on the floor doesn't count. The new shoot has no length, points straight up at a creep, and becomes the steered one.
- Shoots 2 to 5 cost 30, 60, 120 and 240, paid at once. If the plant already has five, or else can't pay, B changes nothing and says why.
- Tab steers the next shoot, going round, and 1 to 5 pick one if it exists. Like B and X, they work only while the race is on.
- One press of X cuts off the steered shoot at its base, for free. Its stem, grips and leaves go at once, with any leaf that it was saving for. The shoots after it move down one number, and shoot 1 is steered. The price of a branch, and the sugar kept for grips, go by the shoots that are left.
- Shoot 1 can't be cut. Nor can a shoot that another grows from, unless that one's base is also on a shoot that's older than it, at or behind its last grip. So one slip never takes two shoots, but of two from one fork, either can be cut. A refused cut changes nothing and says why.
- Each shoot has its own heading, pace, grips and weight, and its base holds it like a grip. Its leaves alternate, starting on the right, at least three segments from each other and from its base. All leaves feed the one plant.
- A shoot that's left alone keeps its heading and pace, but waits while its weight is 24 or more, or while its tip is on the floor and it's heading level or downward. While it waits it's as if at rest, and holds up no other. It never asks for a grip or a leaf, but a leaf that it was saving for still comes, even if that makes it sag.
- Each shoot grows one thing at most in a tick. The steered one is served first, and then the others by number. One that's due to grow and can't pay holds up those after it, which grow as soon as there's sugar for them.
- Growth, leaves and branching leave a grip's price unspent for every shoot, counting a new one.
- Rivals branch by the same rules, when it helps them. Branching and changing shoots count among their five commands a second. A rival works on one shoot at a time, and stops it before it takes up another, unless it would wait anyway. Rivals may prune, but never choose to.
- The steered tip is the @, and the player's other tips show their numbers. All of a rival's tips show its letter.
- A ◆ marks where B would branch, unless a tip is there or the plant has five shoots. The gauges show its price, in bold when B would work. A ‹ or ›, beside the @ and in the line of keys, shows the side of the next leaf.
- The pace, weight and BARK are the steered shoot's.
- A shoot is saving for a leaf while it has asked for one, and the plant can't pay for that and for what's served before it.
- A warning names each shoot that's left alone and saving: "Shoot 1 is saving for a leaf." It shows wherever "Short of sugar" could, in its place, whatever the steered shoot's pace. The steered shoot's own "Saving up for a leaf" comes first.
- If another of the player's shoots sags, a warning gives its number. A refusal takes the warning's place for a second and a half, or until another shoot is steered.
- The portrait draws every shoot and counts every leaf, apart from those that were cut off.

## Other rules
- Wood blocks nothing, neither vines nor light. Trunks stand behind the vines, and are there to be gripped.
- A plant's share is its part of all the rays that fell during the whole round. The largest share wins.
- A stem never snaps. It keeps sinking for as long as it's over the limit, until it grips, lands or hangs straight down.
- The four seedbeds aren't equally good, and are dealt at random. A plant that's wholly shaded gets no help.
- A stem that touches the floor takes root there, which counts as a grip and is free.
- A sagging segment keeps leaning the way that it did. An upright one falls to the right, or to the left at the forest's right side, which holds nothing up.
- A seedling starts with a short stem, one leaf and the rest of its seed's sugar, at a creep.
- Leaves take half a second to open, cost nothing to keep and never fall by themselves.
- Asking for a leaf again while saving up for it calls it off.
- Of two leaves at the same height, the newer is on top. If they're the same age too, the plant that's listed first gets the ray.
- A plant's leaves shade each other. Stems cast no shade, and vines can't block or grip each other.
- The sun drifts from left to right. A few weak rays come straight down everywhere, and count toward the shares. A leaf is drawn dull unless light from the gap reaches it.
- A tip that meets the roof, the floor or a side turns to slide along it. It comes right down onto the floor first, so it takes root there.
- A rival gives at most five commands a second. Ivy is steady, Bindweed takes on more weight than it can bear, and Fig unfolds a leaf for any gain. One with no good trip makes for the nearest bark, but in the last 30 seconds it may stay put.
- Places go by the exact count of rays, and plants that tie share a place. Shares are rounded separately, so they may not add up to 100.
- The arrow stops at the floor and the sides, and moves sideways if a tip or the ◆ is in its place.
- The screen shows sugar in tens: a ray earns 2 of those a second.
- N goes to the forest with the next number. R and N do nothing in mid-race, Alt with a key counts as Esc alone, and no key that plays the game dismisses the portrait.
- Everything fits 80 by 24, and the shares, the clock and the gauges fit 50 columns, by leaving out names, units and bars. The pause box covers none of those.
- The welcome is centered, but hangs from the standings if that keeps it off the @. A warning is written over the soil, or on a row of its own if the soil doesn't fill one.
- In 256 colors, wood is brown, so that only a sagging stem is red.
- The forest is the same at any terminal size, and is scaled to fit. Nothing is saved.
