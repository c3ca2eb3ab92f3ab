// The eight carolers, and what each of their voices can do.
import ./music { octave, tone_of }

// They're listed from the deepest voice to the highest, which is also the order that they walk in.
pub table Caroler | title: Str | color: Literal {
  bram            | "Bram"     | "#6f9bff"
  otto            | "Otto"     | "#4fc3e8"
  hugh            | "Hugh"     | "#45c9a5"
  tom             | "Tom"      | "#a3d160"
  maud            | "Maud"     | "#f0d264"
  edie            | "Edie"     | "#f5a45c"
  nell            | "Nell"     | "#f39ac7"
  pip             | "Pip"      | "#c09af5"
}

// A pitch is a MIDI note number, so 60 is middle C and a semitone is 1. The breath is how many
// beats they can sing without a rest.
pub data Singer { who: Caroler, lowest: Int, highest: Int, breath: Int }

pub fn Singer.reaches(self, pitch: Int) -> Bool { @lowest <= pitch <= @highest }

// Whether they reach this tone in some octave.
pub fn Singer.has_tone(self, tone: Int) -> Bool {
  claim if 0 <= tone < octave {
    result == any pitch: Int { @reaches_as(tone, pitch) }
  }

  deepest = @lowest + tone_of(tone - @lowest)
  prove if deepest <= @highest { @reaches_as(tone_of(tone), deepest) }
  deepest <= @highest
}

pub spec fn Singer.reaches_as(self, tone: Int, pitch: Int) -> Bool {
  opaque

  @lowest <= pitch <= @highest and tone_of(pitch) == tone
}

// How far a pitch is from the middle of the singer's range, in half-semitones.
pub fn Singer.strain(self, pitch: Int) -> Int { (2 * pitch - @lowest - @highest).abs() }

// The pitch nearest to `target` that's in range and is one of these tones, if there is one.
pub fn Singer.nearest(self, tones: [Int], target: Int) -> Int? {
  claim match result {
    some(pitch) => @lowest <= pitch <= @highest and tones.has(tone_of(pitch))
    none => every pitch in @lowest..=@highest { not tones.has(tone_of(pitch)) }
  }

  var found: Int? = none
  for pitch in @lowest..=@highest {
    if not tones.has(tone_of(pitch)) { continue }
    if found is some(kept) and (kept - target).abs() <= (pitch - target).abs() { continue }
    found = pitch
  }

  found
}
