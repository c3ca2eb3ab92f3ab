// Once the walk is over, the neighbors who went in echo the last note of the solo.
import ./music { octave, tone_of }
import ./rendition { Step }
import ./singers { Singer }
import ./walk { Walk }

// The pitch of this singer's echo, if they have one. The sound and the marks both come from here.
pub fn echo_of(singer: Singer, walk: Walk, solo: [Step]) -> Int? {
  // Everyone indoors echoes, unless the last note was lost or they can't reach it in any octave.
  spec is_due = walk.stage == :finished and walk.indoors.has(singer.who)
  claim match result {
    some(pitch) => is_due and ends_on(solo, pitch) and is_most_central(pitch, singer)
    none => not is_due or every pitch in singer.lowest..=singer.highest { not ends_on(solo, pitch) }
  }

  // Nobody is made to strain for it, and the soloist only listens.
  claim if result is some(pitch) {
    singer.lowest <= pitch <= singer.highest and not walk.outside.has(singer.who)
  }

  if walk.stage != :finished or not walk.indoors.has(singer.who) { return none }
  last = try solo.last()
  melody = try last.melody()
  middle = (singer.lowest + singer.highest).floor_div(2)
  below = middle - tone_of(middle - melody.pitch)
  above = below + octave
  pitch = if singer.strain(below) <= singer.strain(above) { below } else { above }

  // A range may be narrower than an octave. If it lacks the nearest, it lacks them all.
  if singer.reaches(pitch) { pitch } else { none }
}

// Whether the solo's last note was sung, at this pitch or whole octaves from it.
spec fn ends_on(solo: [Step], pitch: Int) -> Bool {
  solo.last() is some(last)
    and last.voices.first_where(it => it.is_melody) is some(lead)
    and (pitch - lead.pitch) % 12 == 0
}

// Every other octave of it is further from the middle of the voice, or else as far and higher.
spec fn is_most_central(pitch: Int, singer: Singer) -> Bool {
  twice_middle = singer.lowest + singer.highest
  every move: Int {
    other = pitch + 12 * move
    (near, far) = ((2 * pitch - twice_middle).abs(), (2 * other - twice_middle).abs())
    near < far or (near == far and pitch <= other)
  }
}
