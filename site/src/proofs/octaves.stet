// Why no octave beats the one that's chosen: each that's tried is shared as well as it can be, and
// any that's farther loses every note.
part of octaves

spec fn are_within(gap: Int, notes: [Note], singers: [Singer]) -> Bool {
  every note in notes {
    every singer in singers {
      singer.highest - note.pitch <= gap and note.pitch - singer.lowest <= gap
    }
  }
}

proof fn too_far_loses_all(move: Int, gap: Int, notes: [Note], singers: [Singer]) {
  require are_within(gap, notes, singers)
  claim every leads: List<Int?> {
    if move.abs() * octave > gap and is_singable_after(move, leads, notes, singers) {
      relay.gaps(leads) == notes.size
    }
  }
}

proof fn is_as_if_written_there(moved: [Note], move: Int, notes: [Note], singers: [Singer]) {
  require is_shifted(moved, move, notes)
  claim every leads: List<Int?> {
    relay.is_singable(leads, moved, singers) == is_singable_after(move, leads, notes, singers)
  }

  prove every from in 0..notes.size {
    every to in from + 1..=notes.size {
      moved[from..to].sum(note => note.ticks) == notes[from..to].sum(note => note.ticks)
    }
  }
}
