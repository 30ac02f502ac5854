# Race for the Gap

Race for the Gap is a game for the terminal. A giant tree has fallen, and your vine and three rivals have 90 seconds before the hole in the roof closes. Leaves earn the sugar that growth costs, but they add weight and can be shaded. The plant that catches the most sun wins, and the round ends with a portrait of the tangle.

## Starting a round
Build the game and run it from this folder. It needs a font with Braille characters, and it looks best in true color at 80 columns by 24 rows or larger.

    stet build
    tmp/main --forest 1

A welcome explains the keys, and Space starts the race. You are the green `@` on the floor. If you press nothing more, you can watch the rivals climb, and after 90 seconds the portrait gives this result:

    1. Fig      ██████████████████████  36% of the sun   62,407 rays   15 leaves
    2. Bindweed ███████                 13% of the sun   22,258 rays    9 leaves
    3. Ivy      ██                       4% of the sun    7,503 rays    6 leaves
    4. You                               1% of the sun    1,483 rays      1 leaf

Press R to try that forest again and do better, or Q to quit. The same number always gives the same forest. If you leave out `--forest`, you get a random one.

## Keys
| Key | What it does |
|-|-|
| ← → or A D | These turn the tip that you're steering. An arrow shows where it's heading. |
| ↑ ↓ or W S | These set the pace to rest, creep, climb or sprint. |
| Space | This grips bark, when the gauges say BARK. |
| F or L | These unfold a leaf, on the side that `‹` or `›` shows. |
| B | This starts a new shoot at the `◆`. |
| Tab or 1 to 5 | Tab steers the next shoot, and a digit picks one. Your other tips show their numbers. |
| X | This cuts off the steered shoot, and goes back to shoot 1. |
| P or Esc | These pause the race. From there or the portrait, R starts again and N finds a new forest. |
| Q | This quits. In mid-race, you have to press it twice. |

## Rules
**Light and sugar.** Each ray of sun feeds the first leaf that it meets, and ten rays earn one sugar. All your shoots share the sugar, and the one that you're steering is served first. A faster pace costs more for the same length. If you ask for a leaf that you can't pay for yet, the shoot is *saving*, and its tip waits until you can.

**Weight.** The part of a shoot beyond its last grip is *loose*. Each segment of it weighs 1 and each leaf weighs 4, and it sags when its weight is over 28. Your stem turns yellow near that limit, and any stem turns red as it sags. A grip takes the weight off everything behind the tip. A stem that touches the floor takes root, which counts as a grip.

**Branching.** A new shoot starts at the `◆`, which is the steered shoot's last grip on bark, or else its base. Shoots 2 to 5 cost 30, 60, 120 and 240 sugar.

**Leaving a shoot.** A shoot is *left alone* while you steer another. It keeps growing, at your expense, until it weighs 24, which leaves room for a leaf. It also waits while its tip is on the floor, unless it points up. If it's saving for a leaf, a warning names it, since the leaf will still come.

**Cutting.** A cut is free. You lose the shoot's leaves but keep the light that they caught, and the next branch is cheaper, since you have one shoot fewer. You can't cut shoot 1, or a shoot that another grows from.

**The gauge of spending.** The gauge beside the pace gives what all your shoots' paces cost each second, even if the plant can't pay that. It leaves out a shoot that rests, waits or is saving for a leaf.

## Advice
Put out a leaf or two early, and then climb a trunk beside the gap. The rays fan out, so a leaf catches more the higher it is. After a fall, B takes you back to your last grip on bark.

Late in the round, lean out from a high bough, unfold a leaf in the last of the light, and rest. Then branch from that bough, and lean out again. When the gap leaves a shoot in the dark, cut it off and branch somewhere better.

## Small or slow terminals
On any screen of at least 50 columns and 23 rows, neither the welcome nor a warning covers your `@`. Below 80 columns, long lines may lose their ends.

If the terminal is slow or stalls, the race waits for it, and doesn't hurry afterward. Output that's already on its way can't be helped: the race runs on until the buffers between the game and your screen are full, and you see that part late. A second of the race is about 150 KB at 80 by 24 in true color, and less with fewer colors. A local terminal's buffer holds under a second of it, but ssh or tmux may take much more.

## What's proved
`stet prove` proves these for every plant, whether it's yours or a rival's. The race moves in *ticks*, twenty to a second, and a segment of stem is one *step* long.

### Light
- A plant is fed by exactly the rays that meet one of its leaves first, and no ray is counted twice. That covers where each leaf lies as it opens, and which of two at the same height is on top.
- The gap's rays are evenly spaced across the open gap, and fan out from the sun.
- The other, weak rays come straight down, evenly spaced across the forest.

### Sugar
- A plant is never in debt, and can always afford a grip for every loose tip at once.
- Each ray earns exactly one unit of sugar. That the screen counts those in tens, as this page does, is only tested.
- A plant pays the exact price of each segment, leaf, grip and branch.
- No segment or leaf is free, and a faster pace costs more for each segment.

### Growth
- In a tick, a shoot grows one thing at most. That's a leaf if one was asked for, or else a segment if its pace says so.
- The steered shoot is served first, and then the others by number. Each grows as soon as there's sugar for it and for those before it, with a grip to spare for every shoot.
- A shoot counts as saving just when it has asked for a leaf that it wouldn't get in a tick without light.
- A shoot's leaves come out on alternate sides, starting on the right. They're kept apart, and away from its base.
- A tip turns only when it's steered, or has no room.

### Sagging and grips
- While a shoot's loose part is over the weight limit, that part sinks in every tick, unless it's on the floor or hanging straight down. The shoot can go on growing meanwhile, so the `@` may still rise for a time.
- Each sagging segment swings down a little, to the side that it leans to. It keeps its length unless a side of the forest squeezes it.
- At or under the limit, the stem stays put. What's behind the last grip always does.
- A leaf on the loose part adds weight.
- A loose shoot gets a new grip just when it touches the floor, or is steered and asks for one with bark in reach.
- A tip that's already holding on, even to the floor, can't grip again until it has grown.
- A tip that the floor turns to slide along it has taken root.

### Branching and cutting
- A branch costs 30, 60, 120 or 240. It's refused just when the plant has five shoots, or when paying wouldn't leave a grip's price for each, counting the new one.
- The new shoot starts at the steered shoot's last grip on bark, or else at its base. Taking root on the floor doesn't move that place.
- The new shoot has no length, points straight up at a creep, and becomes the steered one.
- A shoot never comes away from where it branched.
- A cut is refused just for shoot 1, or when it would leave another shoot with no older one to grow from.
- After a cut, the other shoots are as they were and in order, and shoot 1 is steered. The plant keeps its sugar and the light that it has caught.
- A leaf that's cut off feeds nothing and shades nothing.

### Steering
- Choosing a shoot changes nothing else.
- Turning, the pace, a grip and a leaf change no shoot but the steered one.
- A shoot that's left alone keeps its pace, and never asks for a grip or a leaf. A leaf that it was saving for still comes, even if that makes it sag.
- A shoot that's left alone stops lengthening while it weighs 24 or more. It also stops while its tip is on the floor and it's heading level or downward, so it never crawls along the floor.

### Fair play
- All four plants start as the same seedling.
- Your commands go to your plant, and no others do. A command changes no other plant.
- A command that's refused changes nothing, and the reason that's given is true.
- A rival gives at most five commands in twenty ticks, counting branching and changing shoots.

### The round and its result
- The gap narrows on every tick, and is shut just when the time is up. The round ends then and not before.
- During a pause, and after the end, no tick or command changes the race.
- A plant's share is the rays that it caught out of all that fell, to the nearest percent.
- A plant's place is one more than the number of plants that caught more.
- If one plant caught the most, the portrait's verdict names it. The verdict is "You won the gap!" only if you alone caught the most.

### The program
- Neither a tick of a round nor a plant's command can panic while the gap is open.
- The screen's code never moves the race on while it's told that the terminal is behind.
- The scenery that's kept between frames is just what painting it afresh would give, and the same scene is never painted twice running.

## What's only tested
`stet test --scripts` runs the tests. They check these things, which no proof covers.
- They check the numbers in the rules. Those are the prices of segments, leaves and grips, the speeds of the paces, the exact weights and the limit, and that a sag is fast enough to matter.
- They check where the sun is, and that a round has only those two kinds of ray.
- They check which way each heading points, where a step lands on the floor, and which way a blocked tip turns. Whether bark is in reach is compared with a slow model.
- They check what each key does, and the clock's rate.
- They check the standings, the gauges and the warnings, including what those say of a shoot that's saving.
- They check the picture of the race with its marks, that the welcome and the warnings keep off the `@`, and the portrait, including the wording of a tie.
- They check that the game notices when the terminal is behind, on simulated terminals and a real one.
- They check the forests and seedbeds, the rivals' choices and the balance of the contest.

The script slow/held_keys.py, which is run by hand, tests that the race keeps time on a large terminal while a key is held.

Indexes, arithmetic and each `require` and `where` are checked at run time where the compiler couldn't prove them safe. The proofs don't rule out a panic in making a forest, in a rival's choices or in the drawing.
