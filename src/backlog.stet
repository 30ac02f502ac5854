// Counts the frames that have been drawn and that the terminal hasn't taken yet.
//
// term_ui holds its timers for a slow terminal for only half a second. After that it runs them
// without drawing, so a timer alone would let the race run on unseen.
import screen_io { ScreenIo }

pub shared port Backlog = FrameCount { add, remove, is_empty }

pub data FrameCount { waiting: Int = 0 }

fn FrameCount.add(edit self) { @waiting += 1 }

fn FrameCount.remove(edit self) { @waiting -= 1 }

fn FrameCount.is_empty(self) -> Bool { @waiting == 0 }

// Draws on the enclosing screen, and keeps the Backlog up to date.
pub data CountingScreen {}

pub CountingScreen is ScreenIo {
  forward size, palette, is_full_screen, hold, release, write, read, wait_for_resize, suspend

  fn draw(self, text: Str) -> ScreenIo.draw {
    Backlog.add()
    outcome = ScreenIo.draw(text)
    Backlog.remove()
    outcome
  }
}
