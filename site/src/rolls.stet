// Draws a verse as a piano roll: time runs across in ticks, and pitch runs up in semitones.
import ./carol { highest_pitch, lowest_pitch }
import ./music { Note, Verse, ticks_per_beat }
import ./octaves { Fate }
import ./rendition { Step }
import ./singers { Singer }
import ./walk { verse_beats }

const columns = verse_beats * ticks_per_beat
pub const rows = highest_pitch - lowest_pitch + 1

pub fn row_of(pitch: Int) -> Int { highest_pitch - pitch }

// A thread through the notes, so that they read as a tune.
fn contour(verse: Verse) -> Text {
  verse.notes().map(note => "{F64(note.start) + 0.8},{row_of(note.pitch)}.5").join(" ")
}

// The paper, with a line at each breath and a band across it for one singer's range.
pub view Roll(verse: Verse, band: Singer?, children: view()) {
  <svg class="roll" viewBox="0 0 {columns} {rows}" preserveAspectRatio="none" aria-hidden="true">
    if band is some(singer) {
      <rect
        class="band"
        y={row_of(singer.highest)}
        width={columns}
        height={singer.highest - singer.lowest + 1}
        fill={singer.who.color}
      />
    }

    for i, phrase in verse.phrases[1..] key i {
      <path class="breath" d="M {phrase.notes[0].start} 0 V {rows}"/>
    }

    <polyline class="contour" points={contour(verse)}/>
    children()
  </svg>
}

// A verse that's been sung, or is being, with each note in its singer's color.
pub view SungNotes(steps: [Step], tick: Int?) {
  for i, step in steps key i {
    if step.fate() is :moved(semitones) { <Stem note={step.note} semitones={semitones}/> }
    for sung in step.voices key sung.singer.who {
      <Bar
        note={step.note}
        pitch={sung.pitch}
        class={if sung.is_melody { "melody" } else { "harmony" }}
        fill={sung.singer.who.color}
      />
    }

    if step.lead() is none {
      <Bar note={step.note} pitch={step.note.pitch} class="lost"/>
    }
  }

  if tick is some(now) { <rect class="playhead" x={now} width="1" height={rows}/> }
}

pub view NotesAhead(verse: Verse, fates: [Fate]) {
  for i, note in verse.notes() key i {
    match fates[i] {
      :as_written => <Bar note={note} pitch={note.pitch} class="ahead"/>
      :lost => <Bar note={note} pitch={note.pitch} class="lost"/>
      :moved(semitones) => {
        <Stem note={note} semitones={semitones}/>
        <Bar note={note} pitch={note.pitch + semitones} class="moved"/>
      }
    }
  }
}

// A moved note is known by its stem, which leads from a faint copy of the written one.
view Stem(note: Note, semitones: Int) {
  <Bar note={note} pitch={note.pitch} class="written"/>
  <path
    class="stem"
    d="M {F64(note.start) + F64(note.ticks) / 2.0 - 0.1} {row_of(note.pitch)}.5 v {-semitones}"
  />
}

view Bar(note: Note, pitch: Int, ...rect) {
  <rect x={note.start} y={row_of(pitch)} width={F64(note.ticks) - 0.2} height="1" .../>
}
