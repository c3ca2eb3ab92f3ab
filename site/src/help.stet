// How to play.
import icons { Icon }
import widgets/dialog { Dialog }
import widgets/shortcuts
import ./keys

pub view Help(on.close) {
  <Dialog class="wide-dialog" aria-label="How to play" on.close={on.close()}>
    <div class="help">
      <h2 tabindex="-1" autofocus>"How to play"</h2>
      <p>
        "One singer goes in at each of seven doors. Press while they hold the lantern, or else "
        "it’s whoever has it when time runs out. The one who’s left sings the last verse alone. "
        "If its last note is sung, the neighbors who can reach it in some octave echo it from "
        "indoors, and their bars are marked at the pitch that each takes."
      </p>
      <h3>"Range and breath"</h3>
      <p>
        "A singer can reach only the notes beside their colored bar, and can go only so many beats "
        "without a rest " <Icon name={icons.wind}/> ". Everyone breathes at the dotted lines. "
        "The number under a verse is its longest phrase, which two voices can share."
      </p>
      <p>
        "The melody is shared out first, and chords get what’s left. A note that nobody can take "
        "is " <span class="lost">"lost"</span> ", and the whole choir falls silent for it."
      </p>
      <h3>"Another octave"</h3>
      <p>
        "If it saves a note, the choir takes a whole phrase up or down by octaves, to the nearest "
        "height that loses the fewest, and up before down. Its notes are "
        <span class="moved">"moved"</span> ", and the chart draws each where it’s sung, on a stem "
        "from where it’s written. They count as sung, and so do their chords. But the stars are "
        "for singing the carol as written, so a moved note spoils one just as a lost note does."
      </p>
      <h3>"Looking ahead"</h3>
      <p>
        "Point at a singer, or tap them, to see the verses without them. A verse is “in reach” if "
        "some choir of its size could still sing it all as written. Otherwise it shows what the "
        "best choir would lose and move. Take care: two verses may each be in reach, and yet need "
        "more voices than you can keep. Every carol has a way home that loses and moves nothing, "
        "and you can pause to look for it."
      </p>
      <shortcuts.Sheet commands={keys.commands}/>
      <button class="primary" on.click={on.close()}>"Close"</button>
    </div>
  </Dialog>
}
