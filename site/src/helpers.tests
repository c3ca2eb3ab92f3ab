import ./carol { Carol }
import ./music { Chord, Note, Phrase, Verse }
import ./octaves { Fate }
import ./rendition { render }
import ./singers { Caroler, Singer }
import ./walk { Walk }

// A phrase of one-beat notes over a chord of C major.
pub fn notes_of(pitches: [Int]) -> List<Note> {
  List.filled_by(pitches.size, at => Note {
    start: at * 2,
    ticks: 2,
    pitch: pitches[at],
    chord: Chord { root: 0 },
  })
}

pub fn singer(who: Caroler, lowest: Int, highest: Int, breath: Int = 16) -> Singer {
  Singer { who, lowest, highest, breath }
}

// The first six verses ask for nothing. Only Bram can sing the seventh,
// and only Nell has both the range and the breath for the eighth.
pub fn small_carol() -> Carol {
  var singers = Caroler.all.map(who => singer(who, 55, 60))
  singers[Int(Caroler.bram)] = singer(:bram, 43, 52)
  singers[Int(Caroler.nell)] = singer(:nell, 64, 76, breath: 3)
  singers[Int(Caroler.pip)] = singer(:pip, 64, 76, breath: 2)
  verses = List.filled(6, verse_of([])) + [verse_of([48, 48]), verse_of([67, 72, 67])]
  Carol { number: 1, title: "A Small Carol", mode: :major, singers, verses }
}

fn verse_of(pitches: [Int]) -> Verse {
  Verse { tonic: 60, phrases: [Phrase { notes: notes_of(pitches) }] }
}

// A finished walk, on which everyone else was sent in.
pub fn walk_ending_with(soloist: Caroler) -> Walk {
  var walk = Walk()
  while walk.stage != :finished {
    if walk.stage == :doorstep and walk.holder() != soloist { walk.press() } else { walk.advance() }
  }

  walk
}

pub fn lost_and_moved(fates: [Fate]) -> (Int, Int) {
  (fates.count(it => it is :lost), fates.count(it => it is :moved(_)))
}

// What's heard of each note, for each choir of the verse's size that these could make. Each bit of
// `kept` stands for one of them.
pub fn fates_of_every_choir(song: Carol, verse: Int, available: [Caroler]) -> List<List<Fate>> {
  var outcomes = List<List<Fate>>()
  for kept in 0..1 << available.size {
    var choir = List<Singer>()
    for bit, who in available {
      if ((kept >> bit) & 1) == 1 { choir.push(song.singer(who)) }
    }

    if choir.size != 8 - verse { continue }
    outcomes.push(render(song.verses[verse], choir).map(step => step.fate()))
  }

  outcomes
}
