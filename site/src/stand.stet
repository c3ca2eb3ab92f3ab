// The music stand under the picture. It has the verse's words, or says what's happening at a door.
import ./game
import ./rendition { Step }
import ./tune { line_notes }
import ./walk { verse_count }

pub view Stand() {
  live walk = game.walk

  <div class="stand">
    <div class="prompt" role="status">
      match (game.motion, @walk.stage) {
        (:waiting, _) => {
          <h2>"Eight carolers, seven doors. Who’ll be left to finish the song?"</h2>
          <p>
            "The lantern passes on every beat. At each door, press to send its holder indoors. "
            "Look ahead at the verses, and keep the voices that they’ll need."
          </p>
        }
        (_, :doorstep) => {
          <h2>"Door {@walk.verse + 1} of {verse_count - 1}. Who goes in?"</h2>
          <p>
            "Press the button, or Space, when they have the lantern. If you don’t, it’ll be {@walk.last_holder().title}."
          </p>
        }
        (_, :goodnight) => {
          <h2>"Goodnight, {@walk.indoors[@walk.verse].title}."</h2>
          <p>"That leaves {@walk.outside.size.with_noun("voice", "voices")}."</p>
        }
        else => {}
      }
    </div>
    if game.tick is some(now) { <Words steps={game.steps} tick={now}/> }
  </div>
}

// Each syllable takes the color of whoever sang it. One that's moved has a wavy line under it, and
// one that nobody can sing is struck out.
view Words(steps: [Step], tick: Int) {
  <div class="words">
    for number, line in steps.chunks(line_notes) key number {
      <p>
        for i, step in line key i {
          if step.lead() is some(who) {
            <span
              class.sung={step.note.start <= tick}
              class.moved={step.fate() is :moved(_)}
              style.--voice={who.color}
            >
              {step.note.syllable}
            </span>
          } else {
            <del>{step.note.syllable}</del>
          }
        }
      </p>
    }
  </div>
}
