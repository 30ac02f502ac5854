# Reviews

## 2027-01-07, after pruning was added
One small bug, in the drawing. I found no panic, no wrong share and no broken rule of the race.

### Tried
- 40,000 whole rounds without a screen, with the player idle, steered by a rival's mind, or pressing random keys, B and X included. None panicked. Before the last 30 seconds, no rival with 100 sugar stood still for as long as 6 seconds. No shoot that a rival had left grew on, and no sagging tip moved more than 2.5 steps in a tick.
- 8,080 screens at 80 by 24 under random keys, and their 40 portraits. The @ was always there, and no text was cut off.
- The built program in a real terminal: a whole round, which took 90 seconds; X twice; R from the portrait; resizing from 1 by 1 to 400 by 120 in mid-race; a paste; Ctrl-Z and back; Ctrl-C; closing the terminal; no terminal; no color; and the largest forest number, and one more. slow/held_keys.py passes.

### Bugs
1. **The arrow hides the ◆.** This is only cosmetic, and rare: it was on 3 of the 8,080 screens.
   - Input: `tmp/main --forest 3` at 80 by 24. Press Space, wait until the weight is 10, press S, and then press D eight times, so that the tip points back at its root.
   - Right answer: the ◆ stays at the root. NOTES.md says that it "marks where B would branch, unless a tip is there or the plant has five shoots", and neither is so.
   - What it did: the root's cell shows ↓, and there's no ◆ in the picture. A resting tip leaves it like that for as long as it rests.

### For the owner to decide
- **A leaf that you've stopped seeing can bring a shoot down.** NOTES.md allows it. In forest 1, press Space, B, 1, W, W, and at a weight of 26 press F, 2, S. No warning says that shoot 1 is still saving for a leaf. Over ten seconds later the leaf comes, the shoot weighs 30, and it sinks from 22 steps high to 7 in six seconds. "Shoot 1 sags!" is the first that the player hears of it. Should such a leaf wait, or be shown?
- **The gauge of spending shows what the pace would cost, even while the tip is saving for a leaf.** In forest 1, press Space, W, W, and after a second and a half press F. It reads `+10/s` and `-115/s`, while nothing grows and the sugar rises by 10 a second. NOTES.md calls it "the sugar spent each second". Should it leave out a shoot that's saving, as it does one that rests or waits?
- **One slip of X loses a shoot and its leaves for good.** X is just below S, and acts at once, where Q has to be pressed twice. The ticket asks for this. Should a shoot with leaves need a second press?

## 2027-01-07, a second review of the same code
One bug, on a terminal that's slow or has stalled. I looked where the review above didn't, and its bug and questions still stand.

### Tried
- A terminal that stops taking output for 5, 20 and 100 seconds, and ones that take 5, 20 and 50 KB a second. Stopping the program itself for 20 seconds loses no time in the race.
- 16 colors, 256 colors, `TERM=dumb` and no TERM. The welcome, race, pause and portrait at 50 by 24, 60 by 24 and 80 by 23, and a terminal that gives no size.
- Esc followed at once by each printable ASCII key, which always pauses. Arrows in application mode, bytes that aren't text, and malformed options.
- 3,456 stems grown at or near the sides, floor and roof, on every heading, and left to sag. None panicked, and no part of one moved more than 2.2 steps in a tick.
- 3,000 rounds with the player idle, watching for a rival that circles, hangs or starves. None grew more than 62 segments without a grip or a leaf. The idle player never won.
- Two whole rounds in one sitting, with R between. They ended alike, memory stayed at 3 MB, and the pause and the portrait use no processor time.

### Bugs
1. **When the terminal can't keep up, the race runs on unseen, and P doesn't stop it.** A player on a slow or frozen terminal can lose the whole round without seeing it.
   - Input: `tmp/main --forest 1` at 80 by 24 in true color. Press Space. A second later, have the terminal take no output for 20 seconds, and press P three seconds into that. The script below does this.
   - Right answer: the race waits for the terminal, so the clock still shows about 89s, and in any case it's paused by 86s. NOTES.md says "A terminal that can't keep up slows the race, for every plant alike, so that nothing happens unseen."
   - What it did: the race went on at full speed, and paused only when the terminal came back, at 70s. It's the same every time. After a stall of 100 seconds, the player comes back to the portrait, in fourth place, in spite of the P.
   - A terminal that's only slow shows it too. At 5 KB a second, the whole round was 14 frames, and the clock read 90, 84, 77, 68, 58 and so on. P took five seconds to show. At 20 KB a second the round was 77 frames, and 33 of the clock's 90 seconds never appeared. At 50 KB a second the race slowed down as it should.

   ```python
   import os, pty, re, select, subprocess, termios, time
   ours, its = pty.openpty()
   termios.tcsetwinsize(ours, (24, 80))
   game = subprocess.Popen(["tmp/main", "--forest", "1"], stdin=its, stdout=its,
                           env={"TERM": "xterm-256color", "COLORTERM": "truecolor"})
   def press(keys):
       os.write(ours, keys)
       seen, end = b"", time.time() + 1
       while time.time() < end:
           if select.select([ours], [], [], 0.01)[0]: seen += os.read(ours, 65536)
       return seen
   press(b""); press(b" ")
   time.sleep(3); os.write(ours, b"p"); time.sleep(17)  # Nothing is read for 20 seconds.
   press(b""); print(re.findall(rb"shuts in \d+s|Paused", press(b"\x0c")))  # Ctrl-L redraws.
   game.kill()
   ```

### For the owner to decide
- **With one row fewer than 24, words hide the @.** Only 80 by 24 is promised, but tmux's status line leaves 80 by 23 in a window of that size. There, in forest 1, the welcome says "You are the green @ on the floor", and no such @ is in view. Press Space, S, B, S, B, S, B, and the refusal covers the floor's row, with the @ on it. The welcome also covers the @ at 50 by 24. Should these sizes work too?
- **A plant can be out of the race in the first ten seconds.** If it's fully shaded while it has no sugar to spare, it can do nothing until the shade moves, and the weak rays don't save it. In forest 1170, press Space and nothing else: Bindweed catches no ray and grows nothing from the tenth second to the end. Of 9,000 rivals, 16 went a minute or more without a ray, and the player lives by the same rules. Should there be a way back?
