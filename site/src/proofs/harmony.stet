// Why no harmony beats the plan: wherever another has a full chord, three of its voices make a trio
// that the search tries, and with only those singing, nobody has less breath left.
part of harmony

spec fn is_place(at: Int, since: [Int], melody: Sheet) -> Bool {
  0 <= at <= melody.notes.size
    and since.size == melody.singers.size
    and every from in since { 0 <= from <= at }
}

spec fn are_all(trios: [List<Trio>], melody: Sheet) -> Bool {
  trios.size == melody.notes.size and every at in 0..trios.size {
    (every trio in trios[at] { can_complete(trio, at, melody) }) and every trio: Trio {
      if can_complete(trio, at, melody) { trios[at].has(trio) }
    }
  }
}

spec fn are_best(known: Known, melody: Sheet) -> Bool {
  every place, plan in known { is_best(plan, place.0, place.1, melody) }
}

// The plan can be sung from here, and no other sheet that comes this way does better from here on.
spec fn is_best(plan: Plan?, at: Int, since: [Int], melody: Sheet) -> Bool {
  opaque

  is_place(at, since, melody)
    and (if plan is some(it) { fits(it, at, since, melody) })
    and every other: Sheet {
      if has_come_to(other, at, since, melody) {
        plan is some(it) and other.full_from(at) <= completed(it)
      }
    }
}

spec fn is_best_with(plan: Plan?, choice: Trio?, at: Int, since: [Int], melody: Sheet) -> Bool {
  require is_place(at, since, melody) and at < melody.notes.size

  (if plan is some(it) { fits(it, at, since, melody) }) and every other: Sheet {
    if has_come_to(other, at, since, melody) and includes(other, choice, at, melody) {
      plan is some(it) and Int(choice is not none) + other.full_from(at + 1) <= completed(it)
    }
  }
}

spec fn is_no_gain(trio: Trio, bare: [Trio?], at: Int, since: [Int], melody: Sheet) -> Bool {
  require is_place(at, since, melody) and at < melody.notes.size

  every other: Sheet {
    if has_come_to(other, at, since, melody) and includes(other, trio, at, melody) {
      other.full_from(at + 1) < completed(bare)
    }
  }
}

// The other sheet has this melody, and has spent at least this much of everyone's breath.
spec fn has_come_to(other: Sheet, at: Int, since: [Int], melody: Sheet) -> Bool {
  require is_place(at, since, melody)

  has_same_melody(other, melody) and every voice in 0..since.size {
    every near in since[voice]..at { other.parts[voice][near] != :rest }
  }
}

// Whoever would sing this note, with this choice, sings it on the other sheet too.
spec fn includes(other: Sheet, choice: Trio?, at: Int, melody: Sheet) -> Bool {
  require has_same_melody(other, melody) and 0 <= at < melody.notes.size

  every voice in 0..melody.singers.size {
    if sings(voice, choice, at, melody) { other.parts[voice][at] != :rest }
  }
}

// As `is_singable`, for the end of a phrase.
spec fn fits(plan: [Trio?], at: Int, since: [Int], melody: Sheet) -> Bool {
  opaque

  require is_place(at, since, melody)

  plan.size == melody.notes.size - at
    and (every near in at..melody.notes.size { is_choice(plan[near - at], near, melody) })
    and every voice, singer in melody.singers {
      every from in since[voice]..melody.notes.size {
        every to in max(from, at) + 1..=melody.notes.size {
          if every near in max(from, at)..to { sings(voice, plan[near - at], near, melody) } {
            melody.notes[from..to].sum(note => note.ticks) <= singer.breath * ticks_per_beat
          }
        }
      }
    }
}

spec fn leads_to(next: [Int], choice: Trio?, at: Int, since: [Int], melody: Sheet) -> Bool {
  require is_place(at, since, melody) and at < melody.notes.size

  next.size == since.size
    and every voice in 0..since.size { carries_on(voice, next[voice], choice, at, since, melody) }
}

spec fn carries_on(
  voice: Int,
  next: Int,
  choice: Trio?,
  at: Int,
  since: [Int],
  melody: Sheet,
) -> Bool {
  require is_place(at, since, melody) and at < melody.notes.size and 0 <= voice < since.size

  if sings(voice, choice, at, melody) {
    next == since[voice]
      and melody.notes[next..at + 1].sum(note => note.ticks)
        <= melody.singers[voice].breath * ticks_per_beat
  } else {
    next == at + 1
  }
}

proof fn choice_fits(
  choice: Trio?,
  rest: [Trio?],
  at: Int,
  since: [Int],
  next: [Int],
  melody: Sheet,
) {
  require is_place(at, since, melody) and at < melody.notes.size and is_choice(choice, at, melody)
  require leads_to(next, choice, at, since, melody) and fits(rest, at + 1, next, melody)
  claim fits([choice] + rest, at, since, melody)
}

proof fn none_is_better(
  best: Plan,
  bare: Plan,
  at: Int,
  since: [Int],
  melody: Sheet,
  trios: [List<Trio>],
) {
  require is_place(at, since, melody) and at < melody.notes.size and are_all(trios, melody)
  require is_best_with(bare, none, at, since, melody) and fits(best, at, since, melody)
  require completed(best) > completed(bare)
    or (best == bare and every trio in trios[at] { is_no_gain(trio, bare, at, since, melody) })
  claim is_best(best, at, since, melody)

  prove every other: Sheet {
    if has_come_to(other, at, since, melody) { other.full_from(at) <= completed(best) }
  } by {
    prove includes(other, none, at, melody)
    if other.is_full(at) { has_trio(other, at, melody) }
  }
}

proof fn has_trio(other: Sheet, at: Int, melody: Sheet) {
  require has_same_melody(other, melody) and 0 <= at < melody.notes.size and other.is_full(at)
  claim any trio: Trio {
    can_complete(trio, at, melody) and includes(other, trio, at, melody)
  }

  tones = melody.notes[at].chord.tones()
  trio = Trio {
    root: voice_with(tones[0], at, other),
    third: voice_with(tones[1], at, other),
    fifth: voice_with(tones[2], at, other),
  }

  prove can_complete(trio, at, melody) and includes(other, trio, at, melody)
}

// Who sings this tone. It's whoever has the melody, if they do.
spec fn voice_with(tone: Int, at: Int, sheet: Sheet) -> Int {
  require 0 <= at < sheet.notes.size and sheet.sounds(tone, at)
  claim 0 <= result < sheet.singers.size
  claim sheet.pitch(result, at) is some(pitch) and sheet.singers[result].reaches_as(tone, pitch)
  claim can_take(result, tone, at, sheet)

  if tone_of(sheet.notes[at].pitch) == tone {
    sheet.lead(at) else 0
  } else {
    sheet.parts.find_where(line => line[at] is :harmony(pitch) and tone_of(pitch) == tone) else 0
  }
}
