// The singers' ranges and the eight verses, side by side on one scale of pitch.
import icons { Icon }
import ./echo { echo_of }
import ./game
import ./music { pitch_name }
import ./octaves { count_lost, count_moved }
import ./outlook { forecast }
import ./rolls { NotesAhead, Roll, SungNotes, row_of, rows }
import ./singers { Caroler, Singer }
import ./walk { verse_count }

var pointed_at: Caroler? = none

live outside = game.walk.outside
live first_ahead = game.walk.verse + 1

// Whose going is being tried out. At a door it's whoever a press would send in, wherever the
// pointer is. In a pause there, the pointer comes first and the lantern holder second.
live tried: Caroler? = if game.is_at_door {
  game.walk.holder()
} else if @pointed_at is some(who) and @outside.has(who) and @outside.size > 1 {
  who
} else if game.walk.stage == :doorstep {
  game.walk.holder()
} else {
  none
}

// Once someone has gone in, the very next verse is settled, and nobody else can leave before it.
live settled_verse = game.walk.indoors.size

// For each verse ahead, what would become of its notes.
live forecasts = List.filled_by(verse_count - @first_ahead, ahead => {
  verse = @first_ahead + ahead
  forecast(game.song, verse, @outside.filter(who => who != @tried or verse == @settled_verse))
})

live lost_ahead = @forecasts.sum(fates => count_lost(fates))
live verses_moved = @forecasts.count(fates => count_moved(fates) > 0)

fn summary() -> Text {
  loss = "at least {@lost_ahead.with_noun("note", "notes")}"
  verses = "at least {@verses_moved.with_noun("verse", "verses")}"
  match @tried {
    some(who) if @lost_ahead > 0 => "Without {who.title}, {loss} would be lost."
    some(who) if @verses_moved > 0 => "Without {who.title}, {verses} couldn’t be sung as written."
    some(who) => "Without {who.title}, each verse ahead is still in reach."
    none if @lost_ahead > 0 => "From here, {loss} will be lost."
    none if @verses_moved > 0 => "From here, {verses} can’t be sung as written."
    none if @outside.size == 1 => "There are no more doors."
    none => "Each verse ahead is in reach. Point at a singer to try it without them."
  }
}

pub view Chart() {
  <div class="chart">
    <section class="voices" aria-label="The voices">
      <h2>"The voices" <small>"range, and beats of breath"</small></h2>
      <div class="ranges">
        for singer in game.song.singers key singer.who { <Range singer={singer}/> }
      </div>
    </section>
    <section class="verses" aria-label="The verses">
      <h2>
        "The verses"
        <small class="summary" class.warning={@lost_ahead > 0} class.caution={@verses_moved > 0}>
          {summary()}
        </small>
      </h2>
      <ol>
        for verse in 0..verse_count { <VerseCard number={verse}/> }
      </ol>
    </section>
  </div>
}

view Range(singer: Singer) {
  live who = singer.who
  live is_home = not @outside.has(@who)
  live span = "{pitch_name(singer.lowest)} to {pitch_name(singer.highest)}"
  live echo = echo_of(singer, game.walk, game.steps)
  live echo_label = if @echo is some(pitch) { ", echoes {pitch_name(pitch)}" } else { "" }

  <button
    class="plain range"
    class.tried={@tried == @who}
    style.--voice={@who.color}
    disabled={@is_home}
    aria-label="{@who.title}, {@span}, {singer.breath} beats of breath{@echo_label}"
    on.pointerenter={@pointed_at = @who}
    on.focus={@pointed_at = @who}
    on.click={@pointed_at = @who}
    on.pointerleave={@pointed_at = none}
    on.blur={@pointed_at = none}
  >
    <span class="title">{@who.title}</span>
    <span class="track">
      <span
        class="span"
        style.top="{F64(row_of(singer.highest)) * 100.0 / F64(rows)}%"
        style.height="{F64(singer.highest - singer.lowest + 1) * 100.0 / F64(rows)}%"
      >
        <span>{pitch_name(singer.highest)}</span>
        <span>{pitch_name(singer.lowest)}</span>
      </span>
      if @echo is some(pitch) {
        <span class="echo" style.top="{(F64(row_of(pitch)) + 0.5) * 100.0 / F64(rows)}%">
          {pitch_name(pitch)}
        </span>
      }
    </span>
    <span class="foot">
      if @is_home { <Icon name={icons.house}/> } else { <Icon name={icons.wind}/>"{singer.breath}" }
    </span>
  </button>
}

// Where a verse is in the walk, and what's said of it if it has no lost or moved note.
table Standing | if_as_written: Str {
  past         | "whole"
  current      | "whole"
  ahead        | "in reach"
}

fn standing_of(verse: Int) -> Standing {
  if verse >= @first_ahead { return :ahead }
  if verse == game.walk.verse and game.walk.stage == :singing { :current } else { :past }
}

view VerseCard(number: Int) {
  live verse = game.song.verses[number]
  live standing = standing_of(number)
  live fates = if @standing == :ahead {
    @forecasts[number - @first_ahead]
  } else {
    game.renditions[number].map(step => step.fate())
  }

  <li class="verse" class.current={@standing == :current} class.past={@standing == :past}>
    <span class="title">
      if number == verse_count - 1 { "Solo" } else { "{verse_count - number} voices" }
    </span>
    <Roll verse={@verse} band={@tried.map(who => game.song.singer(who))}>
      if @standing == :ahead {
        <NotesAhead verse={@verse} fates={@fates}/>
      } else {
        <SungNotes
          steps={game.renditions[number]}
          tick={if @standing == :current { game.tick } else { none }}
        />
      }
    </Roll>
    <span class="foot">
      <span class="phrase" title="Beats in the longest phrase">
        <Icon name={icons.wind}/>"{@verse.longest_phrase()}"
      </span>
      <Outcome lost={count_lost(@fates)} moved={count_moved(@fates)} standing={@standing}/>
    </span>
  </li>
}

view Outcome(lost: Int, moved: Int, standing: Standing) {
  <span class="fate" class.warning={lost > 0}>
    match (lost, moved) {
      (0, 0) => <span>{standing.if_as_written}</span>
      (_, 0) => <span>"{lost} lost"</span>
      (0, _) => <span class="caution">"{moved} moved"</span>
      else => {
        <span>"{lost} lost, "</span>
        <span class="caution">"{moved} moved"</span>
      }
    }
  </span>
}
