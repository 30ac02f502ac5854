# Notes

## Open questions
None.

## Rules that must always hold
1. Each ray of sunlight feeds only the first leaf it meets. A leaf that's been cut off feeds nothing and shades nothing.
2. However many shoots grow at once, the plant never spends sugar that it hasn't got, and nothing grows for free.
3. A shoot sags when its own weight beyond its last grip passes the limit, and only then. What's behind the grip never moves, so a shoot never comes away from where it branched.
4. Rivals live by the same rules as the player.
5. Every loose tip can afford to grip. To that end, growth, leaves and branching leave a grip's price unspent for each shoot that the plant then has.
6. The gap only ever narrows, and the round ends when it shuts.
7. The shares at the end are the light that each plant really caught.
8. A shoot that's left alone never lengthens to a weight over 24, or along the floor.
9. Pruning changes neither the plant's sugar nor the light that it has already caught.
10. A terminal that can't keep up slows the race, for every plant alike, so that nothing happens unseen. The race never hurries to catch up.
11. The same keys at the same ticks give the same race, on any terminal.
12. On a screen of 50 by 23 or more, neither the welcome nor a warning covers the player's @.

## Other rules
These are the rules that neither SPEC.md nor README.md gives.

### The forest and the light
- The forest is the same at any terminal size, and is scaled to fit. Nothing is saved.
- Only leaves cast shade, and a plant's own leaves shade each other. Wood blocks no vine, and vines can't block or grip each other.
- The four seedbeds aren't equally good, and are dealt at random. A plant that's wholly shaded gets no help.
- The sun drifts from left to right. The weak rays count toward the shares.
- Of two leaves at the same height, the newer is on top. If they're the same age too, the plant that's listed first gets the ray.

### Plants
- A seedling starts with a short stem, one leaf and the rest of its seed's sugar, at a creep.
- Leaves take half a second to open, cost nothing to keep and never fall by themselves. They're at least three segments from each other and from their shoot's base.
- Asking for a leaf again before it has come calls it off.
- A shoot's base holds it like a grip. Taking root on the floor is free.
- A tip that meets the roof, the floor or a side turns to slide along it. It comes right down onto the floor first.
- A stem never snaps. An upright segment sags to the right, or to the left at the forest's right side, which holds nothing up.
- A shoot that's left alone keeps its heading. While it waits, it holds up no other shoot.
- Shoots are numbered in the order that they began, and those after a cut move down one number.
- A cut takes one press, and takes with it any leaf that the shoot had asked for.
- A shoot counts as growing from every older one that passes through its base, at or behind that one's last grip. A cut has to leave it one of those, so of two shoots from one fork, either can be cut.

### Rivals
- Ivy is steady, Bindweed takes on more weight than it can bear, and Fig unfolds a leaf for any gain.
- A rival with no good trip makes for the nearest bark, but in the last 30 seconds it may stay put.
- A rival branches when that helps it, and never chooses to prune. It works on one shoot at a time, and stops it before it takes up another, unless it would wait anyway.

### Keys
- The keys that steer the plant work only while the race is on, and none of them dismisses the portrait.
- Tab goes round from the last shoot to the first. A digit with no shoot does nothing.
- N goes to the forest with the next number. R and N do nothing in mid-race.
- Alt with a key counts as Esc alone.

### Warnings
- One warning shows at a time. It's the first of these that applies: why a key was refused, "Too heavy!" for the steered shoot, "Saving up for a leaf" for the steered shoot, the other shoots that are saving, and "Short of sugar".
- The numbers of any other shoots that sag are added to all but a refusal, or else are given by themselves.
- A refusal shows for a second and a half, or until a grip or a leaf works or another shoot is steered. If B is refused for both reasons, it says that the plant has five shoots.
- A warning is written over the soil, or on a row of its own if the soil doesn't fill one.

### The screen
- Everything fits 80 by 24. The shares, the clock and the gauges fit 50 columns, by leaving out names, units and bars, and the pause box covers none of them.
- The welcome is centered, but hangs from the standings if that keeps it off the @.
- The pace, the weight and BARK are the steered shoot's. The price of a branch is bold when B would work.
- All of a rival's tips show its letter. The ◆ isn't drawn where a tip is, or when the plant has five shoots. The ‹ or › is both beside the @ and in the line of keys.
- The arrow stops at the floor and the sides, and moves sideways if a tip or the ◆ is in its place.
- A leaf is drawn dull unless light from the gap reaches it. In 256 colors, wood is brown, so that only a sagging stem is red.
- The portrait draws every shoot and counts every leaf, apart from those that were cut off. Shares are rounded separately, so they may not add up to 100.
