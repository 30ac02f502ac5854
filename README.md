# Race for the Gap

A game for the terminal. A giant tree has fallen, and your vine and three rivals have 90 seconds before the hole in the roof closes. Leaves earn the sugar that growth costs, but they add weight and can be shaded. The plant that catches the most sun wins, and the round ends with a portrait of the tangle.

    stet build
    tmp/main                # a random forest
    tmp/main --forest 3     # the same forest every time

It needs a font with Braille characters, and looks best in true color at 80 by 24 or larger.

| Key | What it does |
|-|-|
| ← → or A D | Turn the steered tip, which is the green `@`. The arrow shows where it's heading |
| ↑ ↓ or W S | Rest, creep, climb or sprint. A faster pace costs more for the same length |
| Space | Grip bark, which takes the weight off everything behind the tip |
| F or L | Unfold a leaf, on the side that `‹` or `›` shows. If you can't pay yet, the tip waits until you can |
| B | Branch at the `◆`, which is the steered shoot's last grip on bark, or else its base. Shoots 2 to 5 cost 30, 60, 120 and 240 sugar |
| Tab or 1 to 5 | Steer the next shoot, or pick one. Your other tips show their numbers |
| X | Cut off the steered shoot, for free, and go back to shoot 1. You can't cut shoot 1, or a shoot that another grows from |
| P or Esc | Pause. From there or the portrait, R starts again and N finds a new forest |
| Q | Quit. In mid-race, press it twice |

Put out a leaf or two early, and then climb a trunk beside the gap. The rays fan out, so a leaf catches more the higher it is. Your stem turns yellow near its weight limit, and red as it sags. Late in the round, lean out from a high bough, unfold a leaf in the last of the light, and rest.

Then branch from that bough, and lean out again. After a fall, B takes you back to your last grip on bark. A shoot that you leave keeps growing, at your expense, until it weighs 24, which leaves room for a leaf. It also waits while its tip is on the floor, unless it points up. All your shoots share the sugar, and the one that you're steering is served first.

When the gap leaves a shoot in the dark, cut it off and branch somewhere better. You lose its leaves but keep the light that they caught, and the next branch is cheaper, since you have one shoot fewer.

## What's proved
These hold for every plant of a round, whether it's the player's or a rival's.
- **Light.** In each tick, a plant is fed by exactly the rays that meet a leaf on one of its shoots first, and no ray is counted twice. That's proved from the stems: where each leaf lies as it opens, whether a ray crosses it, and which of two at the same height is on top. The gap's rays come through the open gap, evenly spaced, and fan out from the sun. The weak rays come straight down, evenly spaced across the forest. Where the sun is, and that a round is lit by just those two kinds of ray, are only tested.
- **Sugar.** A plant is never in debt, and can always afford a grip for every loose tip at once. It earns one sugar for each ray, and pays the exact price of each segment, leaf, grip and branch. No segment or leaf is free, and a faster pace costs more for each segment. The prices of segments, leaves and grips are only tested.
- **Growth.** In a tick, each shoot grows one thing at most: a leaf at the tip if one was asked for, or else a segment one step long when the pace says so. Either comes as soon as there's sugar for it and for all that's due before it, with a grip to spare for every shoot. The steered shoot is first, and the others follow by number. A shoot's leaves are on alternate sides, starting on the right, and are kept apart and away from its base. A tip turns only when it's steered, or has no room. Which way each heading points, where a step lands on the floor, which way a blocked tip turns, and the speeds of the paces are only tested.
- **Branching.** A branch is refused just when the plant has five shoots, or paying wouldn't leave a grip's price for each, counting the new one. Otherwise it costs 30, 60, 120 or 240, and a shoot with no length starts at the steered shoot's last grip on bark, or else at its base, and is steered straight up at a creep. Taking root doesn't move that place. A shoot never comes away from where it branched.
- **Pruning.** A cut is refused just for shoot 1, or when it would leave another shoot's base with no older shoot to hold it, and then it changes nothing. Otherwise the steered shoot goes, the others stay as they were and in order, and shoot 1 is steered. The plant's sugar, and the light that it has caught, don't change. Rays meet only the leaves of shoots that are left, so a leaf that's cut off feeds nothing and shades nothing.
- **Steering.** Choosing a shoot changes nothing else, and turning, the pace, a grip or a leaf changes no shoot but the steered one. One that's left alone keeps its pace, never asks for a grip or a leaf, and never lengthens to a weight over 24 or along the floor. No segment is due from it while it weighs 24 or more, or while its tip is on the floor and it's heading level or downward. A leaf that it was saving for still comes, and can take it past 24.
- **Sagging.** In each tick that a shoot's own weight beyond its last grip is over the limit, its tip sinks, unless it's on the floor or hanging straight down. Each loose segment swings on its base, to the side that it leans to, and its end drops by at most 6% of a step more than its base does. It stays a step long, unless a side of the forest squeezes it. At or under the limit, the stem stays put, and what's behind the last grip always does. A leaf beyond the last grip adds weight. The exact weights, the limit, and that a sag is fast enough to matter are only tested.
- **Grips.** A shoot gets a new grip just when it touches the floor, or is steered and asks for one with bark in reach. A tip that the floor turns to slide along it has taken root. Measuring that reach is only tested, against a slow model.
- **Fair play.** All four start as the same seedling. A command changes no other plant, and is refused only for the reason that's given. The player's commands go to the player's plant, and no others do. No rival's plant gets more than five in twenty ticks, which is a second, and that counts branching and changing shoots.
- **The gap** narrows on every tick, and is shut just when the time is up. The round ends then and not before, and neither a tick nor a command changes it after that or during a pause.
- **Shares.** A plant's share is the rays that it caught out of all that fell, to the nearest percent. Its place is one more than the number of plants that caught more. If one plant caught the most, the portrait's verdict names it, and it says "You won the gap!" at no other time. The wording of a tie, and putting any of these on the screen, are only tested.
- **No crash in the rules.** Neither a tick of a round nor a plant's command can panic while the gap is open.
- **The scenery** that's kept between frames is just what painting it afresh would give, and the same scene is never painted twice running.

## What's only tested
Besides the parts named above: the keys, the clock's rate, the standings, gauges and warnings, the picture of the race with its marks, the portrait, the forests and seedbeds, the rivals' choices and the balance of the game. That the race keeps time on a large terminal while a key is held is tested by slow/held_keys.py, which is run by hand.

Indexes, arithmetic and each `require` and `where` are checked at run time where the compiler couldn't prove them safe. The proofs don't rule out a panic in making a forest, in a rival's choices or in the drawing.
