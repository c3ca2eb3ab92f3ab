// A verse as a given choir sings it. The picture, the words and the sound are all drawn from this.
import ./arrange { arrange }
import ./music { Note, Verse }
import ./sheet { Sheet }
import ./singers { Caroler, Singer }

pub data Sung { singer: Singer, pitch: Int, is_melody: Bool }

// A note of the tune, and all that's sung during it.
pub data Step { note: Note, voices: List<Sung>, ends_phrase: Bool }

pub fn Step.lead(self) -> Caroler? { @voices.first_where(it => it.is_melody)?.singer.who }

// Only the choir sings, each within their range, and if anything is sung then the melody is.
spec fn keeps_the_rules(step: Step, choir: [Singer]) -> Bool {
  (every sung in step.voices { is_in_range(sung, choir) })
    and (step.voices.is_empty()
      or step.voices.any(it => it.is_melody and it.pitch == step.note.pitch))
}

spec fn is_in_range(sung: Sung, choir: [Singer]) -> Bool {
  choir.has(sung.singer) and sung.singer.lowest <= sung.pitch <= sung.singer.highest
}

pub fn render(verse: Verse, choir: [Singer]) -> List<Step> {
  claim every step in result { keeps_the_rules(step, choir) }

  var steps = List<Step>()
  for phrase in verse.phrases {
    sheet = arrange(phrase.notes, choir)
    for at in 0..sheet.notes.size { steps.push(step_at(sheet, at)) }
  }

  steps
}

fn step_at(sheet: Sheet, at: Int) -> Step {
  claim keeps_the_rules(result, sheet.singers)

  note = sheet.notes[at]
  var voices = List<Sung>()
  for voice, singer in sheet.singers {
    invariant voices.is_empty() or any done in 0..voice { sheet.parts[done][at] != :rest }
    invariant every done in 0..voice {
      if sheet.parts[done][at] == :melody {
        voices.any(it => it.is_melody and it.pitch == note.pitch)
      }
    }

    pitch = sheet.pitch(voice, at) else continue
    voices.push(Sung { singer, pitch, is_melody: sheet.parts[voice][at] == :melody })
  }

  Step { note, voices, ends_phrase: at == sheet.notes.size - 1 }
}
