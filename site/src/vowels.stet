// The sound of a sung vowel. The mouth has three resonances, called formants, and a vowel is told
// by which of a note's overtones they bring out.

// The formants of a deep voice, in hertz.
pub table Vowel | first: F64 | second: F64 | third: F64 {
  ah            | 700.0      | 1100.0      | 2500.0
  eh            | 520.0      | 1700.0      | 2500.0
  ee            | 320.0      | 2000.0      | 2800.0
  oh            | 460.0      | 820.0       | 2600.0
  oo            | 330.0      | 700.0       | 2400.0
}

// The first of these spellings that a syllable has gives a fair guess at its vowel.
const spellings: List<(Text, Vowel)> = [
  ("eigh", :eh), ("igh", :ah), ("ee", :ee), ("ea", :ee), ("oo", :oo), ("ay", :eh), ("ai", :eh),
  ("o", :oh), ("a", :ah), ("i", :ee), ("u", :ah), ("e", :eh),
]

const highest_overtone = 4500.0

pub fn vowel_in(syllable: Str) -> Vowel {
  letters = syllable.lower_ascii()
  spellings.first_where(it => letters.contains(it.0))?.1 else :ee
}

pub fn hertz(pitch: Int) -> F64 { 440.0 * 2.0.pow(F64(pitch - 69) / 12.0) }

// The strength of each multiple of the pitch, from 0. A smaller singer has a `brightness` above 1.
// They're scaled so that every vowel is as loud as the others.
pub fn overtones(vowel: Vowel, pitch: Int, brightness: F64) -> List<F64> {
  var strengths: List<F64> = [0.0]
  while F64(strengths.size) * hertz(pitch) < highest_overtone {
    multiple = F64(strengths.size)
    frequency = multiple * hertz(pitch) / brightness
    mouth = 0.3 / multiple
      + resonance(frequency, vowel.first, 110.0)
      + 0.7 * resonance(frequency, vowel.second, 130.0)
      + 0.4 * resonance(frequency, vowel.third, 200.0)
    strengths.push(mouth / multiple)
  }

  var power = 0.0
  for strength in strengths { power += strength * strength }
  strengths.map(strength => strength / power.sqrt())
}

fn resonance(frequency: F64, center: F64, width: F64) -> F64 {
  distance = (frequency - center) / width
  1.0 / (1.0 + distance * distance)
}

expect ["Eight ", "light, ", "sleep", "moon.", "snow", "ly "].map(vowel_in)
  == [:eh, :ah, :ee, :oo, :oh, :ee]

expect hertz(69) == 440.0 and hertz(57) == 220.0

test "a vowel brings out the overtones near its formants" {
  // The sixth overtone of A2 is 660 Hz, and the eighteenth is 1980 Hz.
  (ah, ee) = (overtones(:ah, 45, 1.0), overtones(:ee, 45, 1.0))
  expect ah[6] > 4.0 * ee[6] and ee[18] > 4.0 * ah[18]
}
