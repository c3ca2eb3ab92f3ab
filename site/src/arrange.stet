// Shares a phrase out among the singers. The whole melody is placed first, then as many full chords
// as will fit around it, and the rest of the harmony gets the voices and the breath that are left.
import ./harmony { Trio }
import ./music { Note, ticks_per_beat, tone_of }
import ./relay
import ./sheet { Part, Sheet, has_same_melody, is_breathable }
import ./singers { Singer }

part proofs/arrange

pub fn arrange(notes: [Note], singers: [Singer]) -> Sheet {
  claim result.notes == notes and result.singers == singers

  // The melody is sung just as it was planned, and no other sharing of it loses fewer notes.
  claim follows(result, relay.plan(notes, singers))
  claim result.lost() == relay.gaps(relay.plan(notes, singers))

  // A note of the melody is lost only if nobody could take it, even by giving up all their harmony.
  claim every at in 0..notes.size { is_covered_or_unsingable(result, at) }

  // A player who keeps one singer with the range and the breath for a phrase loses none of it.
  claim every singer in singers {
    if relay.can_hold(singer, notes) {
      every at in 0..notes.size { is_covered(result, at) }
    }
  }

  // Around that melody, no harmony that the singers' ranges and breath allow has more full chords.
  claim every other: Sheet {
    if has_same_melody(other, result) { other.full_from(0) <= result.full_from(0) }
  }

  leads = relay.plan(notes, singers)
  var sheet = cover_melody(notes, singers, leads)
  complete_chords(edit sheet, harmony.plan(sheet))
  spec planned = sheet
  spend_spare_breath(edit sheet)
  proof stays_full(sheet, planned, 0)
  prove every at in 0..notes.size { sheet.lead(at) == leads[at] }
  prove every at in 0..notes.size { is_covered_or_unsingable(sheet, at) } by {
    best_leaves_no_room(sheet, leads, at)
  }

  prove every voice in 0..singers.size {
    if relay.can_hold(singers[voice], notes) {
      every at in 0..notes.size { is_covered(sheet, at) }
    }
  } by {
    one_voice_is_enough(sheet, voice)
  }

  sheet
}

fn cover_melody(notes: [Note], singers: [Singer], leads: [Int?]) -> Sheet {
  proved require relay.is_singable(leads, notes, singers)
  claim result.notes == notes and result.singers == singers and follows(result, leads)
  claim is_bare(result)

  var sheet = Sheet(notes, singers)
  for at, lead in leads {
    invariant sheet.notes == notes and sheet.singers == singers
    invariant every voice in 0..singers.size {
      every note in 0..notes.size {
        sheet.parts[voice][note]
          == if note < at and leads[note] == some(voice) { :melody } else { :rest }
      }
    }

    if lead is some(voice) { _ = sheet.offer(voice, at, :melody) }
  }

  sheet
}

fn complete_chords(edit sheet: Sheet, plan: [Trio?]) {
  proved require is_bare(sheet) and harmony.is_singable(plan, sheet)
  claim has_same_melody(sheet, old sheet) and sheet.full_from(0) >= harmony.completed(plan)

  for at, choice in plan {
    // The sheet has only notes that the plan found breath for, so no offer is refused.
    invariant keeps_to(sheet, plan, old sheet)
    invariant every done in 0..at {
      if plan[done] is not none { sheet.is_full(done) }
    }

    invariant every voice in 0..sheet.singers.size {
      every later in at..plan.size { sheet.parts[voice][later] is not :harmony(_) }
    }

    trio = choice else continue
    spec before = sheet
    proof plan_leaves_room(sheet, plan, old sheet, at)
    complete_chord(edit sheet, at, trio)
    prove every done in 0..at {
      if before.is_full(done) { sheet.is_full(done) }
    } by {
      chord_stays_full(sheet, before, done)
    }
  }
}

fn complete_chord(edit sheet: Sheet, at: Int, trio: Trio) {
  proved require 0 <= at < sheet.notes.size and is_ready(trio, at, sheet)
  claim adds_harmony(sheet, old sheet) and sheet.is_full(at)
  claim every voice in 0..sheet.singers.size {
    every near in 0..sheet.notes.size {
      sheet.parts[voice][near] == (old sheet).parts[voice][near]
        or (near == at and harmony.sings(voice, trio, at, old sheet))
    }
  }

  tones = sheet.notes[at].chord.tones()
  give_tone(edit sheet, trio.root, at, tones[0])
  give_tone(edit sheet, trio.third, at, tones[1])
  give_tone(edit sheet, trio.fifth, at, tones[2])
  prove sheet.sounds(tones[0], at) and sheet.sounds(tones[1], at) and sheet.sounds(tones[2], at)
}

fn give_tone(edit sheet: Sheet, voice: Int, at: Int, tone: Int) {
  proved require 0 <= at < sheet.notes.size and harmony.can_take(voice, tone, at, sheet)
  proved require has_room(sheet.parts[voice], at, sheet.notes, sheet.singers[voice])
  claim adds_harmony(sheet, old sheet)
  claim sheet.pitch(voice, at) is some(pitch) and tone_of(pitch) == tone
  claim every other in 0..sheet.singers.size {
    other == voice or sheet.parts[other] == (old sheet).parts[other]
  }

  claim every near in 0..sheet.notes.size {
    near == at or sheet.parts[voice][near] == (old sheet).parts[voice][near]
  }

  if sheet.parts[voice][at] != :melody { _ = offer_harmony(edit sheet, voice, at, [tone]) }
}

fn spend_spare_breath(edit sheet: Sheet) {
  claim adds_harmony(sheet, old sheet)

  // Every chord gets what it can of its missing tones before any breath is spent on doubling.
  for at in 0..sheet.notes.size {
    invariant adds_harmony(sheet, old sheet)

    for tone in sheet.notes[at].chord.tones() {
      if not sheet.has_tone(at, tone) { offer_tone(edit sheet, at, tone) }
    }
  }

  for at in 0..sheet.notes.size {
    for voice in 0..sheet.singers.size {
      _ = offer_harmony(edit sheet, voice, at, sheet.notes[at].chord.tones())
    }
  }
}

// Asks each voice in turn, so that the root, which is offered first, goes to the deepest.
fn offer_tone(edit sheet: Sheet, at: Int, tone: Int) {
  claim adds_harmony(sheet, old sheet)

  for voice in 0..sheet.singers.size {
    if offer_harmony(edit sheet, voice, at, [tone]) { return }
  }
}

// Harmony lies a little low in the voice, where it won't cover the tune.
fn offer_harmony(edit sheet: Sheet, voice: Int, at: Int, tones: [Int]) -> Bool {
  claim adds_harmony(sheet, old sheet)

  singer = sheet.singers[voice]
  pitch = singer.nearest(tones, (2 * singer.lowest + singer.highest) / 3) else return false
  sheet.offer(voice, at, :harmony(pitch))
}

pub spec fn follows(sheet: Sheet, leads: [Int?]) -> Bool {
  leads.size == sheet.notes.size and every voice in 0..sheet.singers.size {
    every at in 0..leads.size {
      (sheet.parts[voice][at] == :melody) == (leads[at] == some(voice))
    }
  }
}

pub spec fn is_covered_or_unsingable(sheet: Sheet, at: Int) -> Bool {
  is_covered(sheet, at) or every voice in 0..sheet.singers.size { cannot_take(sheet, voice, at) }
}

spec fn is_covered(sheet: Sheet, at: Int) -> Bool {
  any voice in 0..sheet.singers.size { sheet.parts[voice][at] == :melody }
}

// The note is out of range, or it and the melody that this voice has around it would take more
// than one breath.
spec fn cannot_take(sheet: Sheet, voice: Int, at: Int) -> Bool {
  singer = sheet.singers[voice]
  not (singer.lowest <= sheet.notes[at].pitch <= singer.highest) or any from in 0..=at {
    any to in at + 1..=sheet.notes.size {
      (every near in from..to { near == at or sheet.parts[voice][near] == :melody })
        and sheet.notes[from..to].sum(note => note.ticks) > singer.breath * ticks_per_beat
    }
  }
}
