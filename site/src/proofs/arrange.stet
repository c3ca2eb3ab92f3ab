// No singer has room for a note that's lost. Every chord that was planned gets onto the sheet, and
// what's added later takes none away.
part of arrange

// If a singer had room for a lost note, then giving it to them would beat the best sharing.
proof fn best_leaves_no_room(sheet: Sheet, leads: List<Int?>, at: Int) {
  require 0 <= at < sheet.notes.size and follows(sheet, leads)
  require relay.is_singable(leads, sheet.notes, sheet.singers)
  require every other: List<Int?> {
    if relay.is_singable(other, sheet.notes, sheet.singers) {
      relay.gaps(leads) <= relay.gaps(other)
    }
  }

  claim is_covered_or_unsingable(sheet, at)

  if leads[at] is none {
    prove every voice in 0..sheet.singers.size { cannot_take(sheet, voice, at) } by {
      better = leads.with_item_at(at, some(voice))

      // With the note given to this voice, one fewer is lost.
      prove relay.gaps(better) < relay.gaps(leads)

      // This supposes that the voice could take the note, and so contradicts the last `require`.
      prove relay.is_singable(better, sheet.notes, sheet.singers)
    }
  }
}

proof fn one_voice_is_enough(sheet: Sheet, voice: Int) {
  require 0 <= voice < sheet.singers.size and relay.can_hold(sheet.singers[voice], sheet.notes)
  claim every at in 0..sheet.notes.size { not cannot_take(sheet, voice, at) }
}

spec fn is_bare(sheet: Sheet) -> Bool {
  every voice in 0..sheet.singers.size {
    every at in 0..sheet.notes.size { sheet.parts[voice][at] is not :harmony(_) }
  }
}

// Nobody has been given a note that the plan has no breath for.
spec fn keeps_to(sheet: Sheet, plan: [Trio?], melody: Sheet) -> Bool {
  require plan.size == melody.notes.size

  has_same_melody(sheet, melody) and every voice in 0..sheet.singers.size {
    every at in 0..plan.size {
      if sheet.parts[voice][at] != :rest { harmony.sings(voice, plan[at], at, melody) }
    }
  }
}

spec fn adds_harmony(sheet: Sheet, before: Sheet) -> Bool {
  has_same_melody(sheet, before) and every voice in 0..sheet.singers.size {
    every at in 0..sheet.notes.size {
      before.parts[voice][at] == :rest or sheet.parts[voice][at] == before.parts[voice][at]
    }
  }
}

// Nobody has any harmony on this note yet, and these three have the breath for some.
spec fn is_ready(trio: Trio, at: Int, sheet: Sheet) -> Bool {
  require 0 <= at < sheet.notes.size

  harmony.can_complete(trio, at, sheet) and every voice in [trio.root, trio.third, trio.fifth] {
    has_room(sheet.parts[voice], at, sheet.notes, sheet.singers[voice])
  }
}

spec fn has_room(line: [Part], at: Int, notes: [Note], singer: Singer) -> Bool {
  require 0 <= at < line.size and line.size == notes.size

  line[at] is not :harmony(_) and every pitch: Int {
    is_breathable(line.with_item_at(at, :harmony(pitch)), notes, singer)
  }
}

proof fn plan_leaves_room(sheet: Sheet, plan: [Trio?], melody: Sheet, at: Int) {
  require harmony.is_singable(plan, melody)
    and keeps_to(sheet, plan, melody)
    and 0 <= at < plan.size
  require every voice in 0..sheet.singers.size { sheet.parts[voice][at] is not :harmony(_) }
  claim if plan[at] is some(trio) { is_ready(trio, at, sheet) }
}

proof fn chord_stays_full(sheet: Sheet, before: Sheet, at: Int) {
  require adds_harmony(sheet, before) and 0 <= at < sheet.notes.size
  claim if before.is_full(at) { sheet.is_full(at) }
}

proof fn stays_full(sheet: Sheet, before: Sheet, from: Int) {
  require adds_harmony(sheet, before) and 0 <= from <= sheet.notes.size
  decreases sheet.notes.size - from
  claim sheet.full_from(from) >= before.full_from(from)

  if from < sheet.notes.size {
    chord_stays_full(sheet, before, from)
    stays_full(sheet, before, from + 1)
  }
}
