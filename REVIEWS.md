# Reviews

## 2027-01-07, after pruning was added
One small bug, in the drawing. I found no panic, no wrong share and no broken rule of the race.

### Tried
- 40,000 whole rounds without a screen, with the player idle, steered by a rival's mind, or pressing random keys, B and X included. None panicked. Before the last 30 seconds, no rival with 100 sugar stood still for as long as 6 seconds. No shoot that a rival had left grew on, and no sagging tip moved more than 2.5 steps in a tick.
- 8,080 screens at 80 by 24 under random keys, and their 40 portraits. The @ was always there, and no text was cut off.
- The built program in a real terminal: a whole round, which took 90 seconds; X twice; R from the portrait; resizing from 1 by 1 to 400 by 120 in mid-race; a paste; Ctrl-Z and back; Ctrl-C; closing the terminal; no terminal; no color; and the largest forest number, and one more. slow/held_keys.py passes.

### Bugs
1. **The arrow hides the ◆.** This is only cosmetic, and rare: it was on 3 of the 8,080 screens.
   - Input: `tmp/main --forest 3` at 80 by 24. Press Space, wait until the weight is 10, press S, and then press D eight times, so that the tip points back at its root.
   - Right answer: the ◆ stays at the root. NOTES.md says that it "marks where B would branch, unless a tip is there or the plant has five shoots", and neither is so.
   - What it did: the root's cell shows ↓, and there's no ◆ in the picture. A resting tip leaves it like that for as long as it rests.

### For the owner to decide
- **A leaf that you've stopped seeing can bring a shoot down.** NOTES.md allows it. In forest 1, press Space, B, 1, W, W, and at a weight of 26 press F, 2, S. No warning says that shoot 1 is still saving for a leaf. Over ten seconds later the leaf comes, the shoot weighs 30, and it sinks from 22 steps high to 7 in six seconds. "Shoot 1 sags!" is the first that the player hears of it. Should such a leaf wait, or be shown?
- **The gauge of spending shows what the pace would cost, even while the tip is saving for a leaf.** In forest 1, press Space, W, W, and after a second and a half press F. It reads `+10/s` and `-115/s`, while nothing grows and the sugar rises by 10 a second. NOTES.md calls it "the sugar spent each second". Should it leave out a shoot that's saving, as it does one that rests or waits?
- **One slip of X loses a shoot and its leaves for good.** X is just below S, and acts at once, where Q has to be pressed twice. The ticket asks for this. Should a shoot with leaves need a second press?
