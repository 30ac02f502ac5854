# Race for the Gap

A game for the terminal. A giant tree has fallen, and your vine and three rivals have 90 seconds before the hole in the roof closes. Leaves earn the sugar that growth costs, but they add weight and can be shaded. The plant that catches the most sun wins, and the round ends with a portrait of the tangle.

    stet build
    tmp/main                # a random forest
    tmp/main --forest 3     # the same forest every time

It needs a font with Braille characters, and looks best in true color at 80 by 24 or larger. On any screen of at least 50 columns and 23 rows, neither the welcome nor a warning covers your `@`. Below 80 columns, long lines may lose their ends.

If the terminal is slow or stalls, the race waits for it, and doesn't hurry afterward. Output that's already on its way can't be helped: the race runs on until the buffers between the game and your screen are full, and you see that part late. A second of the race is about 150 KB at 80 by 24 in true color, and less with fewer colors. A local terminal's buffer holds under a second of it, but ssh or tmux may take much more.

| Key | What it does |
|-|-|
| ← → or A D | Turn the steered tip, which is the green `@`. The arrow shows where it's heading |
| ↑ ↓ or W S | Rest, creep, climb or sprint. A faster pace costs more for the same length |
| Space | Grip bark, which takes the weight off everything behind the tip |
| F or L | Unfold a leaf, on the side that `‹` or `›` shows. If you can't pay yet, the tip waits until you can |
| B | Branch at the `◆`, which is the steered shoot's last grip on bark, or else its base. Shoots 2 to 5 cost 30, 60, 120 and 240 sugar |
| Tab or 1 to 5 | Steer the next shoot, or pick one. Your other tips show their numbers |
| X | Cut off the steered shoot, for free, and go back to shoot 1. You can't cut shoot 1, or a shoot that another grows from |
| P or Esc | Pause. From there or the portrait, R starts again and N finds a new forest |
| Q | Quit. In mid-race, press it twice |

Put out a leaf or two early, and then climb a trunk beside the gap. The rays fan out, so a leaf catches more the higher it is. Your stem turns yellow near its weight limit, and red as it sags. Late in the round, lean out from a high bough, unfold a leaf in the last of the light, and rest.

Then branch from that bough, and lean out again. After a fall, B takes you back to your last grip on bark. A shoot that you leave keeps growing, at your expense, until it weighs 24, which leaves room for a leaf. It also waits while its tip is on the floor, unless it points up. All your shoots share the sugar, and the one that you're steering is served first. If you leave a shoot while it's saving for a leaf, a warning names it, since the leaf will still come.

The gauge beside the pace gives what all your shoots' paces cost each second, even if the plant can't pay that. It leaves out a shoot that rests, waits or is saving for a leaf.

When the gap leaves a shoot in the dark, cut it off and branch somewhere better. You lose its leaves but keep the light that they caught, and the next branch is cheaper, since you have one shoot fewer.

## What's proved
These hold for every plant, whether it's yours or a rival's. The race moves in ticks, twenty to a second. A stem is made of segments, each one step long. A shoot is *loose* beyond its last grip, and is *left alone* while another is steered.
- **Light.** A plant is fed by exactly the rays that meet one of its leaves first, and no ray is counted twice. That covers where each leaf lies as it opens, and which of two at the same height is on top. The gap's rays are evenly spaced across the open gap, and fan out from the sun. The weak rays come straight down, evenly spaced across the forest.
- **Sugar.** A plant is never in debt, and can always afford a grip for every loose tip at once. Ten rays earn one sugar, as the screen counts it. A plant pays the exact price of each segment, leaf, grip and branch. No segment or leaf is free, and a faster pace costs more for each segment.
- **Growth.** In a tick, a shoot grows one thing at most: a leaf if one was asked for, or else a segment if its pace says so. The steered shoot is served first, and then the others by number. Each grows as soon as there's sugar for it and for those before it, with a grip to spare for every shoot. A shoot's leaves come out on alternate sides, starting on the right, and are kept apart and away from its base. A tip turns only when it's steered, or has no room.
- **Saving.** A shoot counts as saving just when it has asked for a leaf that it wouldn't get in a tick without light. What the warnings and the gauge make of that is only tested.
- **Branching.** A branch costs 30, 60, 120 or 240. It's refused just when the plant has five shoots, or paying wouldn't leave a grip's price for each, counting the new one. The new shoot starts at the steered shoot's last grip on bark, or else at its base. Taking root on the floor doesn't move that place. It has no length, points straight up at a creep, and becomes the steered one. It never comes away from where it branched.
- **Pruning.** A cut is refused just for shoot 1, or when it would leave another shoot with no older one to grow from. Otherwise the steered shoot goes, the others stay as they were and in order, and shoot 1 is steered. The plant keeps its sugar and the light that it has caught. A leaf that's cut off feeds nothing and shades nothing.
- **Steering.** Choosing a shoot changes nothing else. Turning, the pace, a grip and a leaf change no shoot but the steered one. A shoot that's left alone keeps its pace, and never asks for a grip or a leaf. It stops lengthening while it weighs 24 or more, or while its tip is on the floor and it's heading level or downward, so it never crawls along the floor. A leaf that it was saving for still comes, even if that makes it sag.
- **Sagging.** While a shoot's loose part is over the weight limit, that part sinks in every tick, unless it's on the floor or hanging straight down. The shoot can go on growing meanwhile, so the `@` may still rise for a time. Each loose segment swings down a little, to the side that it leans to, and keeps its length unless a side of the forest squeezes it. At or under the limit, the stem stays put, and what's behind the last grip always does. A leaf on the loose part adds weight.
- **Grips.** A loose shoot gets a new grip just when it touches the floor, or is steered and asks for one with bark in reach. A tip that's already holding on, even to the floor, can't grip again until it has grown. A tip that the floor turns to slide along it has taken root.
- **Fair play.** All four start as the same seedling. A command changes no other plant. One that's refused changes nothing, and the reason that's given is true. Your commands go to your plant, and no others do. A rival gives at most five commands in twenty ticks, counting branching and changing shoots.
- **The gap** narrows on every tick, and is shut just when the time is up. The round ends then and not before. During a pause, and after the end, no tick or command changes the race.
- **Waiting for the terminal.** The screen's code never moves the race on while it's told that the terminal is behind. Noticing that it's behind is only tested, on simulated terminals and a real one.
- **Shares.** A plant's share is the rays that it caught out of all that fell, to the nearest percent. Its place is one more than the number of plants that caught more. If one plant caught the most, the portrait's verdict names it. The verdict is "You won the gap!" only if you alone caught the most.
- **No crash in the rules.** Neither a tick of a round nor a plant's command can panic while the gap is open.
- **The scenery** that's kept between frames is just what painting it afresh would give, and the same scene is never painted twice running.

## What's only tested
- **The numbers in those rules:** the prices of segments, leaves and grips, the speeds of the paces, the exact weights and the limit, and that a sag is fast enough to matter.
- **Some of their geometry:** where the sun is, that a round has no rays but those two kinds, which way each heading points, where a step lands on the floor, and which way a blocked tip turns. Whether bark is in reach is tested against a slow model.
- **The keys and the screen:** what each key does, the clock's rate, the standings, gauges and warnings, the picture of the race with its marks, that the welcome and the warnings keep off the `@`, and the portrait, including the wording of a tie. That the race keeps time on a large terminal while a key is held is tested by slow/held_keys.py, which is run by hand.
- **The game as a contest:** the forests and seedbeds, the rivals' choices and the balance.

Indexes, arithmetic and each `require` and `where` are checked at run time where the compiler couldn't prove them safe. The proofs don't rule out a panic in making a forest, in a rival's choices or in the drawing.
