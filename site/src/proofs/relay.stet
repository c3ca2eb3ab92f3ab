// Why no sharing beats the plan: any sharing is a chain of stretches and silences, and the plan
// tries every first link with the best that can follow it.
part of relay

spec fn may_follow(rest: Plan, lead: Int?) -> Bool {
  lead is none or rest.leads.size == 0 or rest.leads[0] != lead
}

spec fn are_sound(plans: [Plan], notes: [Note], singers: [Singer]) -> Bool {
  every it in plans {
    is_singable(it.leads, notes, singers) and it.lost == gaps(it.leads)
  }
}

// One of the plans begins with this lead, and goes on as well as any of `rests` that may follow it.
spec fn tries(plans: [Plan], lead: Int?, rests: [Plan]) -> Bool {
  any it in plans {
    it.leads.size > 0 and it.leads[0] == lead and every rest in rests {
      if may_follow(rest, lead) { it.lost <= rest.lost + Int(lead is none) }
    }
  }
}

spec fn tries_all(
  plans: [Plan],
  at: Int,
  endings: [List<Plan>],
  notes: [Note],
  singers: [Singer],
) -> Bool {
  require 0 <= at < notes.size and endings.size == notes.size + 1

  tries(plans, none, endings[at + 1]) and every voice in 0..singers.size {
    every end in at + 1..=notes.size {
      if can_hold(singers[voice], notes[at..end]) { tries(plans, some(voice), endings[end]) }
    }
  }
}

proof fn silence_is_singable(rest: [Int?], notes: [Note], singers: [Singer]) {
  require notes.size > 0 and is_singable(rest, notes[1..], singers)
  claim is_singable([none] + rest, notes, singers)
}

proof fn stretch_is_singable(
  rest: [Int?],
  voice: Int,
  count: Int,
  notes: [Note],
  singers: [Singer],
) {
  require 0 < count <= notes.size and 0 <= voice < singers.size
  require can_hold(singers[voice], notes[..count]) and is_singable(rest, notes[count..], singers)
  require rest.size == 0 or rest[0] != some(voice)
  claim is_singable(List.filled(count, some(voice)) + rest, notes, singers)
}

// Where the stretch that `leads[at]` is singing comes to an end.
spec fn stretch_end(leads: [Int?], at: Int) -> Int {
  require 0 <= at < leads.size
  decreases leads.size - at
  claim at < result <= leads.size and every sung in at..result { leads[sung] == leads[at] }
  claim result == leads.size or leads[result] != leads[at]

  if at + 1 < leads.size and leads[at + 1] == leads[at] {
    stretch_end(leads, at + 1)
  } else {
    at + 1
  }
}

// However else the notes from `at` on are shared, a plan begins the same way and loses no more.
proof fn is_matched(
  other: [Int?],
  at: Int,
  endings: [List<Plan>],
  notes: [Note],
  singers: [Singer],
) {
  require 0 <= at <= notes.size and endings.size == notes.size + 1 and endings[notes.size].size > 0
  require every from in 0..=notes.size { are_sound(endings[from], notes[from..], singers) }
  require every from in 0..notes.size { tries_all(endings[from], from, endings, notes, singers) }
  decreases notes.size - at
  claim if is_singable(other, notes, singers) {
    any it in endings[at] {
      it.lost <= gaps(other[at..]) and (at == notes.size or it.leads[0] == other[at])
    }
  }

  if not is_singable(other, notes, singers) or at == notes.size { return }
  if other[at] is some(voice) {
    end = stretch_end(other, at)
    is_matched(other, end, endings, notes, singers)
    prove can_hold(singers[voice], notes[at..end])
    prove tries(endings[at], some(voice), endings[end])
  } else {
    is_matched(other, at + 1, endings, notes, singers)
  }
}
