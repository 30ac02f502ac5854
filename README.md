# Race for the Gap

A game for the terminal. A giant tree has fallen, and your vine and three rivals have 90 seconds before the hole in the roof closes. Leaves earn the sugar that growth costs, but they add weight and can be shaded. The plant that catches the most sun wins, and the round ends with a portrait of the tangle.

    stet build
    tmp/main                # a random forest
    tmp/main --forest 3     # the same forest every time

It needs a font with Braille characters, and looks best in true color at 80 by 24 or larger.

| Key | What it does |
|-|-|
| ← → or A D | Turn the tip, which is the green `@`. The arrow shows where it's heading |
| ↑ ↓ or W S | Rest, creep, climb or sprint. A faster pace costs more for the same length |
| Space | Grip bark, which takes the weight off everything behind the tip |
| F or L | Unfold a leaf. If you can't pay yet, the tip waits until you can |
| P or Esc | Pause. From there or the portrait, R starts again and N finds a new forest |
| Q | Quit. In mid-race, press it twice |

Put out a leaf or two early, and then climb a trunk beside the gap. The rays fan out, so a leaf catches more the higher it is. Your stem turns yellow near its weight limit, and red as it sags. Late in the round, lean out from a high bough, unfold a leaf in the last of the light, and rest.

## What's proved
These hold for every plant, whether it's the player's or a rival's.
- **Light.** In each tick, a plant is fed by exactly the rays that meet one of its leaves first, and no ray is counted twice. Where the leaves and the rays lie, and so whether one crosses another, is only tested.
- **Sugar.** A plant is never in debt, pays the full price of every segment and leaf, and can always afford a grip when its tip is loose.
- **Sagging.** In each tick that the weight beyond the last grip is over the limit, the tip sinks, unless it's on the floor or hanging straight down. At or under the limit, the stem stays put, and what's behind the last grip always does. A plant gets a new grip only by touching the floor, or by asking for one with bark in reach. Measuring that reach, and the shape of the sag, are only tested.
- **The gap** narrows on every tick, and is shut just when the time is up.
- **Shares.** A plant's share is the rays that it caught out of all that fell, to the nearest percent, and first place goes to those who caught the most.

The keys, the screen and the portrait, the forests, the rivals' choices and the balance of the game are only tested. Indexes and arithmetic are checked at run time where the compiler couldn't prove them safe.
