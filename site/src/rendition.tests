import codec
import sha256 { sha256 }
import ./carol { Number, compose }
import ./helpers { small_carol }
import ./music { tone_of }

test "each note comes with who sings what" {
  small = small_carol()
  steps = render(small.verses[7], small.choir([:bram, :pip]))
  expect steps.map(step => step.lead()) == [:pip, :pip, none]
  expect steps[0].voices.map(sung => (sung.singer.who, sung.pitch)) == [(:bram, 48), (:pip, 67)]
  expect steps[2].voices.is_empty()
  expect steps.map(step => step.ends_phrase) == [false, false, true]
}

test "whatever is sung belongs to the chord" (number: Number, members: List<Caroler>) {
  song = compose(number)
  choir = song.choir(Caroler.all.filter(who => members.has(who)))
  for step in song.verses.flat_map(verse => render(verse, choir)) {
    expect step.voices.all(sung => step.note.chord.tones().has(tone_of(sung.pitch)))
  }
}

// One fingerprint for what's written down of every note, as each choir of these sizes sings its
// verse in five carols.
fn fingerprint(smallest: Int, largest: Int, write: fn(Step) -> Text) -> Text {
  var lines = List<Text>()
  for number in [1, 9, 63_954, 93_227, 99_999] {
    song = compose(number)
    for kept in 1..256 {
      members = Caroler.all.filter(who => ((kept >> Int(who)) & 1) == 1)
      if not (smallest <= members.size <= largest) { continue }
      lines.append(render(song.verses[8 - members.size], song.choir(members)).map(write))
    }
  }

  codec.hex(sha256(lines.join("\n"))[..8])
}

test "each note of the melody has the singer that it always had" {
  set_time_limit(120s)
  expect fingerprint(1, 8, step => "{step.lead()?.title else "lost"}") == "f3ee87f79ac529e9"
}

fn every_voice(step: Step) -> Text {
  step.voices.map(it => "{it.singer.who.title} {it.pitch} {it.is_melody}").join(" ")
}

test "duets and solos sound as they always did" {
  expect fingerprint(1, 2, every_voice) == "f3bc96fc124b46c3"
}
