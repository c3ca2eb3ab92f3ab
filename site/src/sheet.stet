// Who sings what in one phrase. A part gets onto a sheet only through `offer`, which refuses any
// that would break a rule, so the code that chooses the parts can't break one either.
import ./music { Note, ticks_per_beat, tone_of }
import ./singers { Singer }

pub type Part = rest | melody | harmony(pitch: Int)

// `parts[voice][at]` is what `singers[voice]` does during `notes[at]`.
pub type Sheet {
  pub readonly notes: List<Note>,
  pub readonly singers: List<Singer>,
  pub readonly parts: List<List<Part>>,
}
  claim @parts.size == @singers.size and every line in @parts { line.size == @notes.size }
  // No singer is given a note outside their range.
  claim every voice in 0..@singers.size {
    every at in 0..@notes.size {
      match @parts[voice][at] {
        :rest => true
        :melody => @singers[voice].lowest <= @notes[at].pitch <= @singers[voice].highest
        :harmony(pitch) => @singers[voice].lowest <= pitch <= @singers[voice].highest
      }
    }
  }
  // No singer goes on for longer than their breath.
  claim every voice in 0..@singers.size { is_breathable(@parts[voice], @notes, @singers[voice]) }
  // Only one singer has the melody at a time.
  claim every at in 0..@notes.size {
    every voice in 0..@singers.size {
      every other in 0..voice { @parts[voice][at] != :melody or @parts[other][at] != :melody }
    }
  }
  // There's never harmony under a note of the melody that nobody is singing.
  claim every voice in 0..@singers.size {
    every at in 0..@notes.size {
      if @parts[voice][at] is :harmony(_) {
        any other in 0..@singers.size { @parts[other][at] == :melody }
      }
    }
  }

// Whether every stretch that's sung without a rest fits in the singer's breath.
pub spec fn is_breathable(line: [Part], notes: [Note], singer: Singer) -> Bool {
  every from in 0..notes.size {
    every to in from + 1..=notes.size {
      if every at in from..to { line[at] != :rest } {
        notes[from..to].sum(note => note.ticks) <= singer.breath * ticks_per_beat
      }
    }
  }
}

pub spec fn has_same_melody(sheet: Sheet, other: Sheet) -> Bool {
  sheet.notes == other.notes
    and sheet.singers == other.singers
    and every voice in 0..sheet.singers.size {
      every at in 0..sheet.notes.size {
        (sheet.parts[voice][at] == :melody) == (other.parts[voice][at] == :melody)
      }
    }
}

// A sheet on which everyone rests.
pub fn Sheet.new(notes: [Note], singers: [Singer]) -> Sheet {
  Sheet { notes, singers, parts: List.filled(singers.size, List.filled(notes.size, Part.rest)) }
}

// The voice that has the melody on this note, if any does.
pub fn Sheet.lead(self, at: Int) -> Int? {
  require 0 <= at < @notes.size

  @parts.find_where(line => line[at] == :melody)
}

// The pitch that a voice sings on this note, or none if it rests.
pub fn Sheet.pitch(self, voice: Int, at: Int) -> Int? {
  match @parts[voice][at] {
    :rest => none
    :melody => @notes[at].pitch
    :harmony(pitch) => pitch
  }
}

// Whether anyone sings this tone, in any octave.
pub fn Sheet.has_tone(self, at: Int, tone: Int) -> Bool {
  for voice in 0..@singers.size {
    if @pitch(voice, at) is some(pitch) and tone_of(pitch) == tone { return true }
  }

  false
}

// How many notes of the melody nobody sings.
pub fn Sheet.lost(self) -> Int {
  List.filled_by(@notes.size, at => @lead(at)).count(lead => lead is none)
}

// How many full chords there are, from this note to the end of the phrase.
pub spec fn Sheet.full_from(self, at: Int) -> Int {
  require 0 <= at <= @notes.size
  decreases @notes.size - at

  if at == @notes.size { 0 } else { Int(@is_full(at)) + @full_from(at + 1) }
}

pub spec fn Sheet.is_full(self, at: Int) -> Bool {
  require 0 <= at < @notes.size

  every tone in @notes[at].chord.tones() { @sounds(tone, at) }
}

pub spec fn Sheet.sounds(self, tone: Int, at: Int) -> Bool {
  require 0 <= at < @notes.size

  any voice in 0..@singers.size { @pitch(voice, at) is some(pitch) and tone_of(pitch) == tone }
}

// Gives the voice this part if it's free, and the rules allow it. Returns whether it did.
pub fn Sheet.offer(edit self, voice: Int, at: Int, part: Part) -> Bool {
  singer = @singers[voice]
  is_allowed = match part {
    :rest => false
    :melody => singer.reaches(@notes[at].pitch) and @lead(at) is none
    :harmony(pitch) => singer.reaches(pitch) and @lead(at) is not none
  }

  if not is_allowed or @parts[voice][at] != :rest { return false }
  var line = copy @parts[voice]
  line[at] = part
  if not has_breath(line, @notes, singer) { return false }
  @parts[voice] = line
  true
}

fn has_breath(line: [Part], notes: [Note], singer: Singer) -> Bool {
  require line.size == notes.size
  claim result == is_breathable(line, notes, singer)

  var since = 0, spent = 0
  for at, note in notes {
    invariant 0 <= since <= at and spent == notes[since..at].sum(it => it.ticks)
    invariant since == 0 or line[since - 1] == :rest
    invariant every sung in since..at { line[sung] != :rest }
    invariant is_breathable(line[..at], notes[..at], singer)

    if line[at] == :rest {
      since = at + 1
      spent = 0
      continue
    }

    spent += note.ticks
    if spent > singer.breath * ticks_per_beat { return false }
  }

  true
}
