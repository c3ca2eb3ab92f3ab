// Writes a carol out as text, for the checks that pin it. The page doesn't use this.
import ./carol { Carol }
import ./music { Note, Verse }

// All that a player sees or hears of a carol. It's spelled out field by field, so that renaming
// or adding a field changes no fingerprint.
pub fn transcript(song: Carol) -> List<Text> {
  voices = song.singers.map(it => "{it.who.title} {it.lowest}-{it.highest} breath {it.breath}")
  ["{song.title}, in a {song.mode.name} key"] + voices + song.verses.map(written_out)
}

fn written_out(verse: Verse) -> Text {
  phrases = verse.phrases.map(phrase => phrase.notes.map(written_note).join(" "))
  "tonic {verse.tonic}: {phrases.join(" | ")}"
}

fn written_note(note: Note) -> Text {
  chord = "{note.chord.root.floor_mod(12)}{if note.chord.is_minor { "m" } else { "" }}"
  "{note.start}+{note.ticks}:{note.pitch}/{chord}[{note.syllable}]"
}
