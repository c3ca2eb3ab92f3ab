// Makes a whole carol from its number: the song, and a choir that has a way home without losing a
// note. The way home is drawn first, and each verse is then set for the singers that it leaves.
import random { Rng }
import ./draws { pick }
import ./lyrics
import ./music { Verse }
import ./relay
import ./setting { Setting, bar_beats }
import ./singers { Caroler, Singer }
import ./tune { Mode, Tune }
import ./walk { verse_count }

pub const highest_number = 99_999
pub type Number = Int where 1 <= it <= highest_number

// Every voice lies between these pitches.
pub const lowest_pitch = 43
pub const highest_pitch = 84

const breaths: List<Int> = [3, 4, 5, 6, 7, 8, 9, 10]
const settings_tried = 40

// `singers` is in the order of `Caroler.all`.
pub data Carol {
  number: Number,
  title: Text,
  mode: Mode,
  singers: List<Singer>,
  verses: List<Verse>,
}

pub fn Carol.singer(self, who: Caroler) -> Singer {
  claim if is_full_cast(@singers) { result.who == who and @singers.has(result) }

  @singers[Int(who)]
}

pub fn Carol.choir(self, members: [Caroler]) -> List<Singer> {
  claim if is_full_cast(@singers) {
    result.map(it => it.who) == members and every singer in result { @singers.has(singer) }
  }

  members.map(who => @singer(who))
}

spec fn is_full_cast(singers: [Singer]) -> Bool { singers.map(it => it.who) == Caroler.all }

pub fn compose(number: Number) -> Carol {
  claim is_full_cast(result.singers) and result.verses.size == verse_count

  // A carol depends on nothing but its number, and on no draw that a later Stet may change.
  claim never uses Random
  claim never uses Clock
  claim Rng.choice never called and Rng.between never called and Rng.chance never called

  var rng = random.new(number)
  title = lyrics.title(edit rng)
  words = lyrics.write(edit rng)
  melody = tune.compose(edit rng)
  var singers = cast(edit rng)
  var way_home = Caroler.all.list()
  rng.shuffle(edit way_home)
  solo = set_solo(edit rng, edit singers, way_home[verse_count - 1], melody)

  var verses = List<Verse>()
  for verse in 0..verse_count - 1 {
    choir = way_home[verse..].map(who => singers[Int(who)])
    choices = if verse == 0 {
      plain_settings(solo.tonic)
    } else {
      varied_settings(edit rng, solo.tonic)
    }

    // The soloist is in every choir, so their own setting will do if no other does.
    versions = choices.map(it => it.verse(melody, words[verse]))
    verses.push(most_demanding(versions, choir) else solo.verse(melody, words[verse]))
  }

  verses.push(solo.verse(melody, words[verse_count - 1]))
  Carol { number, title, mode: melody.mode, singers, verses }
}

// The ranges climb from the first caroler to the last, and each overlaps its neighbors.
fn cast(edit rng: Rng) -> List<Singer> {
  lungs = rng.sample(breaths, breaths.size)
  var singers = List<Singer>()
  for at, who in Caroler.all {
    lowest = lowest_pitch + at * 7 / 2 + rng.below(3)
    highest = lowest + draws.between(edit rng, 9, 14)
    singers.push(Singer { who, lowest, highest, breath: lungs[at] })
  }

  singers
}

// Fits the last verse and the soloist to each other. A neighbor is often given the range for it
// too, but not the breath.
fn set_solo(edit rng: Rng, edit singers: [Singer], soloist: Caroler, melody: Tune) -> Setting {
  pitches = melody.notes.map(note => note.pitch).sorted()
  (low, high) = (pitches[0], pitches[pitches.size - 1])
  at = Int(soloist)
  tonic = singers[at].lowest - low
  bars = draws.between(edit rng, 2, 3)
  stretch(edit singers[at], tonic + low, tonic + high)
  singers[at].breath = max(singers[at].breath, bars * bar_beats)

  neighbor = at + pick(edit rng, [-1, 1])
  if 0 <= neighbor < singers.size and draws.chance(edit rng, 0.6) {
    stretch(edit singers[neighbor], tonic + low, tonic + high)
    singers[neighbor].breath = min(singers[neighbor].breath, bars * bar_beats - 1)
  }

  Setting { tonic, phrasing: [2, 2, 4 - bars, bars] }
}

fn stretch(edit singer: Singer, low: Int, high: Int) {
  singer.lowest = min(singer.lowest, low)
  singer.highest = max(singer.highest, high)
}

// The first verse teaches the tune, so it's in the home key, near the top, and has no leap.
fn plain_settings(home: Int) -> List<Setting> {
  [Setting { tonic: 62 + (home - 62).floor_mod(12), phrasing: [2, 2, 2, 2] }]
}

fn varied_settings(edit rng: Rng, home: Int) -> List<Setting> {
  var settings = List<Setting>()
  for _ in 0..settings_tried { settings.push(setting.vary(edit rng, home)) }
  settings
}

// Of the versions that this choir can sing in full, the one in which the fewest could be spared.
fn most_demanding(versions: [Verse], choir: [Singer]) -> Verse? {
  versions.filter(verse => can_sing(choir, verse)).max_by(verse => {
    choir.count(missing => not can_sing(choir.filter(it => it != missing), verse))
  })
}

fn can_sing(choir: [Singer], verse: Verse) -> Bool {
  verse.phrases.all(phrase => not relay.plan(phrase.notes, choir).has(none))
}
