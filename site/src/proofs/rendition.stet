// The steps say just what the sheet does, so what's proved of the sheet is true of them.
part of rendition

spec fn copies(step: Step, sheet: Sheet, at: Int) -> Bool {
  require 0 <= at < sheet.notes.size

  has_melody_at(sheet.notes[at].pitch, step)
    and step.ends_phrase == (at == sheet.notes.size - 1)
    and step.voices.is_empty()
      == (every voice in 0..sheet.singers.size { sheet.parts[voice][at] != :melody })
    and every voice, singer in sheet.singers {
      sings(singer, step) == (sheet.parts[voice][at] != :rest)
        and leads(singer, step) == (sheet.parts[voice][at] == :melody)
    }
}

proof fn breath_carries_over(steps: [Step], sheet: Sheet, voice: Int) {
  require 0 <= voice < sheet.singers.size and steps.size == sheet.notes.size
  require every at in 0..steps.size { copies(steps[at], sheet, at) }
  claim has_breath(sheet.singers[voice], steps, sheet.notes)

  prove is_breathable(sheet.parts[voice], sheet.notes, sheet.singers[voice])
}

proof fn loss_carries_over(steps: [Step], sheet: Sheet, at: Int) {
  require 0 <= at < steps.size and steps.size == sheet.notes.size
  require every near in 0..steps.size { copies(steps[near], sheet, near) }
  require is_covered_or_unsingable(sheet, at)
  claim if steps[at].voices.is_empty() {
    every singer in sheet.singers { cannot_take(singer, at, steps, sheet.notes) }
  }

  if steps[at].voices.is_empty() {
    prove every voice in 0..sheet.singers.size {
      cannot_take(sheet.singers[voice], at, steps, sheet.notes)
    } by {
      prove every near in 0..steps.size {
        leads(sheet.singers[voice], steps[near]) == (sheet.parts[voice][near] == :melody)
      }
    }
  }
}
