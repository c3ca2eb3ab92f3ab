import codec
import sha256 { sha256 }
import ./carol { Number, compose }
import ./helpers { singer, small_carol }
import ./music { pitch_name, tone_of }

test "each note comes with who sings what" {
  small = small_carol()

  // At no octave does Bram have the tune's G, so he can't save the note that Pip has no breath for.
  steps = render(small.verses[7], [singer(:bram, 44, 52), small.singer(:pip)])
  expect steps.map(step => step.lead()) == [:pip, :pip, none]
  expect steps[0].voices.map(sung => (sung.singer.who, sung.pitch)) == [(:bram, 48), (:pip, 67)]
  expect steps[2].voices.is_empty()
  expect steps.map(step => step.ends_phrase) == [false, false, true]
}

test "whatever is sung belongs to the chord" (number: Number, members: List<Caroler>) {
  song = compose(number)
  choir = song.choir(Caroler.all.filter(who => members.has(who)))
  for step in song.verses.flat_map(verse => render(verse, choir)) {
    expect step.voices.all(sung => step.note.chord.tones().has(tone_of(sung.pitch)))
  }
}

// One fingerprint for what's written down of every note, as each choir of these sizes sings its
// verse in five carols, with every phrase kept where it's written.
fn fingerprint(smallest: Int, largest: Int, write: fn(Step) -> Text) -> Text {
  var lines = List<Text>()
  for number in [1, 9, 63_954, 93_227, 99_999] {
    song = compose(number)
    for kept in 1..256 {
      members = Caroler.all.filter(who => ((kept >> Int(who)) & 1) == 1)
      if not (smallest <= members.size <= largest) { continue }
      for phrase in song.verses[8 - members.size].phrases {
        lines.append(render_in_octave(phrase.notes, 0, song.choir(members)).map(write))
      }
    }
  }

  codec.hex(sha256(lines.join("\n"))[..8])
}

test "as written, each note of the melody has the singer that it always had" {
  set_time_limit(120s)
  expect fingerprint(1, 8, step => "{step.lead()?.title else "lost"}") == "f3ee87f79ac529e9"
}

fn every_voice(step: Step) -> Text {
  step.voices.map(it => "{it.singer.who.title} {it.pitch} {it.is_melody}").join(" ")
}

test "as written, duets and solos sound as they always did" {
  expect fingerprint(1, 2, every_voice) == "f3bc96fc124b46c3"
}

test "a phrase is sung just as if it had been written at the height that it's taken to" (
  number: Number,
  absent: List<Caroler>,
) {
  song = compose(number)
  choir = song.choir(Caroler.all.filter(who => not absent.has(who)))
  for verse in song.verses {
    var rewritten = List<Step>()
    for phrase in verse.phrases {
      move = best_move(phrase.notes, choir)
      notes = phrase.notes.map(note => Note { ..note, pitch: note.pitch + 12 * move })
      rewritten.append(render_in_octave(notes, 0, choir))
    }

    steps = render(verse, choir)
    expect steps.map(step => step.note) == verse.notes()
    expect steps.map(it => (it.voices, it.ends_phrase))
      == rewritten.map(it => (it.voices, it.ends_phrase))
  }
}

// Each phrase of the verse that's sung once these have gone in.
fn phrases_after(number: Number, indoors: [Caroler]) -> List<List<Step>> {
  song = compose(number)
  choir = song.choir(Caroler.all.filter(who => not indoors.has(who)))
  song.verses[indoors.size].phrases.map(phrase => render_phrase(phrase.notes, choir))
}

test "each phrase of a verse finds its own octave" {
  phrases = phrases_after(9, [:tom, :hugh, :maud, :otto])
  expect phrases.size == 5
  for at, move in [1, 1, 2, 2, 1] {
    expect phrases[at].all(step => step.fate() == :moved(12 * move))
  }
}

test "when one singer could take a phrase down and another up, it goes up" {
  phrase = phrases_after(1, [:otto, :hugh, :tom, :maud, :edie, :pip])[1]
  expect phrase.map(step => pitch_name(step.note.pitch)) == ["C♯4", "B♭3", "B3"]
  melody = phrase.flat_map(step => step.voices.filter(sung => sung.is_melody))
  expect melody.map(sung => "{sung.singer.who.title} {pitch_name(sung.pitch)}")
    == ["Nell C♯5", "Nell B♭4", "Nell B4"]
}
