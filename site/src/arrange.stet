// Shares a phrase out among the singers. The whole melody is placed first, and the harmony gets
// the voices and the breath that are left.
import ./music { Note, ticks_per_beat, tone_of }
import ./relay
import ./sheet { Part, Sheet }
import ./singers { Singer }

pub fn arrange(notes: [Note], singers: [Singer]) -> Sheet {
  claim result.notes == notes and result.singers == singers

  // A note of the melody is lost only if nobody could take it, even by giving up all their harmony.
  claim every at in 0..notes.size { is_covered_or_unsingable(result, at) }

  // A player who keeps one singer with the range and the breath for a phrase loses none of it.
  claim every singer in singers {
    if could_sing_alone(singer, notes) {
      every at in 0..notes.size { is_covered(result, at) }
    }
  }

  var sheet = cover_melody(notes, singers)
  add_harmony(edit sheet)
  sheet
}

pub fn cover_melody(notes: [Note], singers: [Singer]) -> Sheet {
  claim result.notes == notes and result.singers == singers
  claim every at in 0..notes.size { is_covered_or_unsingable(result, at) }

  var sheet = Sheet(notes, singers)
  for at, lead in relay.plan(notes, singers) {
    invariant sheet.notes == notes and sheet.singers == singers and has_no_harmony(sheet)

    if lead is some(voice) { _ = sheet.offer(voice, at, :melody) }
  }

  // The plan is only tested. Offering every note to everyone is what makes the claim a proved one.
  for at in 0..notes.size {
    invariant sheet.notes == notes and sheet.singers == singers and has_no_harmony(sheet)
    invariant every done in 0..at { is_covered_or_unsingable(sheet, done) }

    for voice in 0..singers.size {
      invariant sheet.notes == notes and sheet.singers == singers and has_no_harmony(sheet)
      invariant every done in 0..at { is_covered_or_unsingable(sheet, done) }
      invariant is_covered(sheet, at) or every asked in 0..voice { cannot_take(sheet, asked, at) }

      _ = sheet.offer(voice, at, :melody)
    }
  }

  sheet
}

fn add_harmony(edit sheet: Sheet) {
  claim has_same_melody(sheet, old sheet)

  // Every chord gets its missing tones before any breath is spent on doubling them.
  for at in 0..sheet.notes.size {
    invariant has_same_melody(sheet, old sheet)

    for tone in sheet.notes[at].chord.tones() {
      if not sheet.has_tone(at, tone) { offer_tone(edit sheet, at, tone) }
    }
  }

  for at in 0..sheet.notes.size {
    for voice in 0..sheet.singers.size {
      _ = offer_harmony(edit sheet, voice, at, sheet.notes[at].chord.tones())
    }
  }
}

// Asks each voice in turn, so that the root, which is offered first, goes to the deepest.
fn offer_tone(edit sheet: Sheet, at: Int, tone: Int) {
  claim has_same_melody(sheet, old sheet)

  for voice in 0..sheet.singers.size {
    if offer_harmony(edit sheet, voice, at, [tone]) { return }
  }
}

// Harmony lies a little low in the voice, where it won't cover the tune.
fn offer_harmony(edit sheet: Sheet, voice: Int, at: Int, tones: [Int]) -> Bool {
  claim has_same_melody(sheet, old sheet)

  singer = sheet.singers[voice]
  pitch = singer.nearest(tones, (2 * singer.lowest + singer.highest) / 3) else return false
  sheet.offer(voice, at, :harmony(pitch))
}

spec fn could_sing_alone(singer: Singer, notes: [Note]) -> Bool {
  (every note in notes { singer.lowest <= note.pitch <= singer.highest })
    and notes.sum(note => note.ticks) <= singer.breath * ticks_per_beat
}

spec fn is_covered_or_unsingable(sheet: Sheet, at: Int) -> Bool {
  is_covered(sheet, at) or every voice in 0..sheet.singers.size { cannot_take(sheet, voice, at) }
}

spec fn is_covered(sheet: Sheet, at: Int) -> Bool {
  any voice in 0..sheet.singers.size { sheet.parts[voice][at] == :melody }
}

// The note is out of range, or it and the melody that this voice has around it would take more
// than one breath.
spec fn cannot_take(sheet: Sheet, voice: Int, at: Int) -> Bool {
  singer = sheet.singers[voice]
  not (singer.lowest <= sheet.notes[at].pitch <= singer.highest) or any from in 0..=at {
    any to in at + 1..=sheet.notes.size {
      (every near in from..to { near == at or sheet.parts[voice][near] == :melody })
        and sheet.notes[from..to].sum(note => note.ticks) > singer.breath * ticks_per_beat
    }
  }
}

spec fn has_no_harmony(sheet: Sheet) -> Bool {
  every voice in 0..sheet.singers.size {
    every at in 0..sheet.notes.size { sheet.parts[voice][at] is :rest | :melody }
  }
}

spec fn has_same_melody(sheet: Sheet, other: Sheet) -> Bool {
  sheet.notes == other.notes
    and sheet.singers == other.singers
    and every voice in 0..sheet.singers.size {
      every at in 0..sheet.notes.size {
        (sheet.parts[voice][at] == :melody) == (other.parts[voice][at] == :melody)
      }
    }
}
