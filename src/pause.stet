// The time for which a new prompt ignores keys, since they may have been pressed before it was on
// the screen.
//
// It's counted in a timer's beats, and not by the clock. The screen's clock stands still during a
// save and then jumps, and the keys that queued up meanwhile take time to read. But however long
// that all takes, there's at most one beat for each frame that's drawn.
pub const beat = 25ms

// Together these come to half a second.
const first_beats = 16
const beats_after_key = 4

pub type Pause { beats_left: Size }

pub const over = Pause { beats_left: 0 }
pub const begun = Pause { beats_left: first_beats }

pub fn Pause.is_over(self) -> Bool { @beats_left == 0 }

pub fn Pause.count_beat(edit self) {
  require not @is_over()

  @beats_left -= 1
}

// The pause goes on until there's a gap in the keys, so it outlasts a long queue or a held key.
pub fn Pause.ignore_key(edit self) { @beats_left = max(@beats_left, beats_after_key) }
