// What the player has chosen, which lasts from one visit to the next.
import json { Json }
import storage

// The choir slows down at a door, which leaves time to choose.
pub table Pace | title: Str | walking_ms: Int | doorstep_ms: Int {
  amble        | "Amble"    | 660             | 1300
  walk         | "Walk"     | 540             | 800
  stride       | "Stride"   | 440             | 480
}

Pace is Json

data Preferences { pace: Pace = :walk, is_muted: Bool = false }
Preferences is Json

// The game plays as well without saving these, so a failure to isn't worth a notice.
live saved = storage.slot("preferences", Preferences {}, shows_notice: false)

pub live pace = @saved.value.pace
pub live is_muted = @saved.value.is_muted

pub fn set_pace(chosen: Pace) { @saved.change(it => it.pace = chosen) }

pub fn toggle_sound() { @saved.change(it => it.is_muted = not it.is_muted) }
