// A verse as a given choir sings it. The picture, the words and the sound are all drawn from this.
import ./arrange { arrange, is_covered_or_unsingable }
import ./music { Note, Verse, ticks_per_beat, tone_of }
import ./octaves { Fate, best_move, shifted }
import ./relay
import ./sheet { Sheet, is_breathable }
import ./singers { Caroler, Singer }

part proofs/rendition

pub data Sung { singer: Singer, pitch: Int, is_melody: Bool }

// A note of the tune as it's written, and all that's sung during it.
pub data Step { note: Note, voices: List<Sung>, ends_phrase: Bool }

// The voice that has the melody, unless the note is lost.
pub fn Step.melody(self) -> read Sung? { @voices.first_where(it => it.is_melody) }

pub fn Step.lead(self) -> Caroler? {
  claim match result {
    some(who) => @voices.any(it => it.is_melody and it.singer.who == who)
    none => not @voices.any(it => it.is_melody)
  }

  @melody()?.singer.who
}

// It's read from the voice that has the melody, so it's just what is heard.
pub fn Step.fate(self) -> Fate {
  sung = @melody() else return :lost
  if sung.pitch == @note.pitch { :as_written } else { :moved(sung.pitch - @note.pitch) }
}

// Whether the root, the third and the fifth are all sung.
pub fn Step.is_full(self) -> Bool {
  @note.chord.tones().all(tone => @voices.any(sung => tone_of(sung.pitch) == tone))
}

// The promise is that the steps go through the verse a phrase at a time, and that every note and
// every phrase keeps the rules below.
pub fn render(verse: Verse, choir: [Singer]) -> List<Step> {
  require has_no_twins(choir)
  claim result.map(step => step.note) == verse.notes()
  claim result.map(step => step.fate()) == octaves.fates(verse, choir)
  claim every step in result { keeps_the_note_rules(step, choir) }
  claim every number, phrase in verse.phrases {
    from = notes_before(verse, number)
    to = notes_before(verse, number + 1)
    0 <= from <= to <= result.size and keeps_the_phrase_rules(result[from..to], phrase.notes, choir)
  }

  var steps = List<Step>()
  for number, phrase in verse.phrases {
    invariant steps.size == notes_before(verse, number)
    invariant steps.map(step => step.note) == verse.phrases[..number].flat_map(it => it.notes)
    invariant steps.map(step => step.fate())
      == verse.phrases[..number].flat_map(it => octaves.phrase_fates(it.notes, choir))
    invariant every done in 0..number {
      from = notes_before(verse, done)
      to = notes_before(verse, done + 1)
      0 <= from <= to <= steps.size
        and keeps_the_phrase_rules(steps[from..to], verse.phrases[done].notes, choir)
    }

    steps.append(render_phrase(phrase.notes, choir))
  }

  steps
}

// ---- README.md's rules ----
// The first three gather the others. Words in quotes are README.md's.

// The rules for one note. Only the choir sings, and "no singer is given a note outside their
// range". If anything is sung then the melody is, by one singer and as it's written but for its
// octave. Nobody has two notes at once.
spec fn keeps_the_note_rules(step: Step, choir: [Singer]) -> Bool {
  (every sung in step.voices {
    choir.has(sung.singer) and sung.singer.lowest <= sung.pitch <= sung.singer.highest
  })
    and (every sung in step.voices {
      if sung.is_melody { tone_of(sung.pitch) == tone_of(step.note.pitch) }
    })
    and (step.voices.is_empty() or step.voices.any(it => it.is_melody))
    and every at, sung in step.voices {
      every other in step.voices[..at] {
        other.singer.who != sung.singer.who and not (other.is_melody and sung.is_melody)
      }
    }
}

// The rules for a phrase as it's written: which octave it's taken to, and that it's then shared as
// if it had been written there. `best_move` has the claim about ties.
spec fn keeps_the_phrase_rules(steps: [Step], written: [Note], choir: [Singer]) -> Bool {
  opaque

  is_in_turn(steps, written)
    and keeps_the_sharing_rules(steps, shifted(written, best_move(written, choir)), choir)
    and no_octave_loses_fewer(steps, written, choir)
    and moves_only_to_save_a_note(steps, written, choir)
}

// The rules for who sings what, once the octave is settled. `notes` are at the height where they're
// sung, so the whole phrase has moved together.
spec fn keeps_the_sharing_rules(steps: [Step], notes: [Note], choir: [Singer]) -> Bool {
  steps.size == notes.size
    and (every at, step in steps { has_melody_at(notes[at].pitch, step) })
    and (every singer in choir { has_breath(singer, steps, notes) })
    and loses_only_the_unsingable(steps, notes, choir)
    and loses_none_if_one_could_sing_it(steps, notes, choir)
    and has_the_most_full_chords(steps, notes, choir)
}

// "Every note comes in its turn", and there's a breath after the last.
spec fn is_in_turn(steps: [Step], notes: [Note]) -> Bool {
  steps.size == notes.size and every at, step in steps {
    step.note == notes[at] and step.ends_phrase == (at == notes.size - 1)
  }
}

// A phrase moves "only if that saves a note".
spec fn moves_only_to_save_a_note(steps: [Step], written: [Note], choir: [Singer]) -> Bool {
  every other: List<Int?> {
    if relay.is_singable(other, written, choir) and steps.any(step => step.fate() is :moved(_)) {
      steps.count(step => step.voices.is_empty()) < relay.gaps(other)
    }
  }
}

// "No other way of sharing a phrase's melody, in any octave, would lose fewer notes."
spec fn no_octave_loses_fewer(steps: [Step], written: [Note], choir: [Singer]) -> Bool {
  every move: Int {
    every other: List<Int?> {
      if octaves.is_singable_after(move, other, written, choir) {
        steps.count(step => step.voices.is_empty()) <= relay.gaps(other)
      }
    }
  }
}

// "Within a phrase, nobody goes longer than their breath without a rest."
spec fn has_breath(singer: Singer, steps: [Step], notes: [Note]) -> Bool {
  require steps.size == notes.size

  every from in 0..notes.size {
    every to in from + 1..=notes.size {
      if every at in from..to { sings(singer, steps[at]) } {
        notes[from..to].sum(note => note.ticks) <= singer.breath * ticks_per_beat
      }
    }
  }
}

// "The melody is covered before any harmony."
spec fn loses_only_the_unsingable(steps: [Step], notes: [Note], choir: [Singer]) -> Bool {
  require steps.size == notes.size

  every at, step in steps {
    if step.voices.is_empty() {
      every singer in choir { cannot_take(singer, at, steps, notes) }
    }
  }
}

// "If one singer has the range and the breath for a whole phrase, none of it is lost."
spec fn loses_none_if_one_could_sing_it(steps: [Step], notes: [Note], choir: [Singer]) -> Bool {
  every singer in choir {
    if relay.can_hold(singer, notes) {
      every step in steps { not step.voices.is_empty() }
    }
  }
}

// "Each phrase has the most full chords that its melody allows." No sheet that gives the melody to
// the same singers has more.
spec fn has_the_most_full_chords(steps: [Step], notes: [Note], choir: [Singer]) -> Bool {
  require steps.size == notes.size

  every other: Sheet {
    if other.notes == notes and other.singers == choir and has_melody_of(steps, other) {
      other.full_from(0) <= steps.count(step => step.is_full())
    }
  }
}

// ---- Terms that the rules are stated in, which promise nothing by themselves ----

spec fn notes_before(verse: Verse, phrase: Int) -> Int {
  require 0 <= phrase <= verse.phrases.size

  verse.phrases[..phrase].sum(it => it.notes.size)
}

spec fn has_melody_at(pitch: Int, step: Step) -> Bool {
  every sung in step.voices {
    if sung.is_melody { sung.pitch == pitch }
  }
}

// The note is out of range, or it and the melody that this singer has around it would take more
// than one breath. Their harmony is no excuse.
spec fn cannot_take(singer: Singer, at: Int, steps: [Step], notes: [Note]) -> Bool {
  require 0 <= at < notes.size and steps.size == notes.size

  not (singer.lowest <= notes[at].pitch <= singer.highest) or any from in 0..=at {
    any to in at + 1..=notes.size {
      (every near in from..to { near == at or leads(singer, steps[near]) })
        and notes[from..to].sum(note => note.ticks) > singer.breath * ticks_per_beat
    }
  }
}

spec fn has_melody_of(steps: [Step], sheet: Sheet) -> Bool {
  require steps.size == sheet.notes.size

  every voice, singer in sheet.singers {
    every at, step in steps { leads(singer, step) == (sheet.parts[voice][at] == :melody) }
  }
}

spec fn sings(singer: Singer, step: Step) -> Bool {
  step.voices.any(it => it.singer.who == singer.who)
}

spec fn leads(singer: Singer, step: Step) -> Bool {
  step.voices.any(it => it.singer.who == singer.who and it.is_melody)
}

// ---- How a verse is rendered, with the lemmas in proofs/rendition.stet ----

// Breath is counted for each person, so nobody may be in a choir twice.
pub fn has_no_twins(choir: [Singer]) -> Bool {
  claim result == every at in 0..choir.size {
    every before in 0..at { choir[before].who != choir[at].who }
  }

  for at, singer in choir {
    if choir[..at].any(it => it.who == singer.who) { return false }
  }

  true
}

fn render_phrase(written: [Note], choir: [Singer]) -> List<Step> {
  proved require has_no_twins(choir)
  claim result.map(step => step.note) == written
  claim every step in result { keeps_the_note_rules(step, choir) }
  claim keeps_the_phrase_rules(result, written, choir)
  claim result.map(step => step.fate()) == octaves.phrase_fates(written, choir)

  render_in_octave(written, best_move(written, choir), choir)
}

// The phrase is sung `move` octaves above where it's written, which may be none, or below.
fn render_in_octave(written: [Note], move: Int, choir: [Singer]) -> List<Step> {
  proved require has_no_twins(choir)
  claim is_in_turn(result, written)
  claim every step in result { keeps_the_note_rules(step, choir) }
  claim keeps_the_sharing_rules(result, shifted(written, move), choir)
  claim result.map(step => step.voices.is_empty())
    == relay.plan(shifted(written, move), choir).map(lead => lead is none)

  notes = shifted(written, move)
  sheet = arrange(notes, choir)
  var steps = List<Step>()
  for at in 0..notes.size {
    invariant steps.size == at and every done in 0..at {
      copies(steps[done], sheet, done) and steps[done].note == written[done]
    }

    invariant steps.count(step => step.is_full()) + sheet.full_from(at) == sheet.full_from(0)

    steps.push(step_at(sheet, at, written[at]))
  }

  spec plan = relay.plan(notes, choir)
  prove steps.count(step => step.voices.is_empty()) == relay.gaps(plan)
  prove every voice in 0..choir.size { has_breath(choir[voice], steps, notes) } by {
    breath_carries_over(steps, sheet, voice)
  }

  prove every at in 0..notes.size {
    if steps[at].voices.is_empty() {
      every singer in choir { cannot_take(singer, at, steps, notes) }
    }
  } by {
    loss_carries_over(steps, sheet, at)
  }

  steps
}

// `note` is as it's written, and the sheet has it as it's sung.
fn step_at(sheet: Sheet, at: Int, note: Note) -> Step {
  proved require 0 <= at < sheet.notes.size and has_no_twins(sheet.singers)
  proved require note.chord == sheet.notes[at].chord
    and tone_of(note.pitch) == tone_of(sheet.notes[at].pitch)
  claim keeps_the_note_rules(result, sheet.singers)
    and copies(result, sheet, at)
    and result.note == note
  claim result.is_full() == sheet.is_full(at)

  var voices = List<Sung>()
  for voice, singer in sheet.singers {
    invariant every sung in voices {
      any done in 0..voice {
        sung.singer == sheet.singers[done]
          and sheet.pitch(done, at) == sung.pitch
          and sung.is_melody == (sheet.parts[done][at] == :melody)
      }
    }

    invariant every done in 0..voice {
      if sheet.parts[done][at] != :rest {
        any sung in voices {
          sung.singer == sheet.singers[done]
            and sheet.pitch(done, at) == sung.pitch
            and sung.is_melody == (sheet.parts[done][at] == :melody)
        }
      }
    }

    invariant every place, sung in voices {
      every other in voices[..place] {
        other.singer.who != sung.singer.who and not (other.is_melody and sung.is_melody)
      }
    }

    pitch = sheet.pitch(voice, at) else continue
    voices.push(Sung { singer, pitch, is_melody: sheet.parts[voice][at] == :melody })
  }

  Step { note, voices, ends_phrase: at == sheet.notes.size - 1 }
}
