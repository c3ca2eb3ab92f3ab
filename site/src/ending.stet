// What's shown in place of the words and the controls, once the last verse is over.
import browser
import icons { Icon }
import widgets/toasts
import ./controls { take_new_carol }
import ./game
import ./score { Tally }
import ./verdict { Verdict }

fn headline(verdict: Verdict) -> Text {
  name = verdict.soloist.title
  if verdict.is_fullest() {
    return "{name} brings it home. No walk could have gone better."
  }

  if verdict.is_tune_whole() { return "{name} brings it home, and not a note was dropped." }
  if verdict.is_solo_whole() { return "{name} finishes the tune alone." }
  if verdict.solo.lost == 0 { return "{name} finishes the tune, but not as written." }
  "{name} can’t carry the last verse alone."
}

fn notes_sung(tally: Tally, notes: Int) -> Text {
  sung = "{notes - tally.lost} of {notes} notes"
  if tally.moved > 0 { "{sung}, {tally.moved} moved" } else { sung }
}

fn chords_sung(verdict: Verdict) -> Text {
  (chords, target) = (verdict.total.full_chords, verdict.best.tally.full_chords)
  if chords >= target and not verdict.is_tune_whole() {
    return "{chords} full chords, but not as written"
  }

  "{chords} full chords; the best walk has {target}"
}

// The address always names the carol.
fn copy_link() {
  is_copied = await Clipboard.write(window.location.href)
  toasts.show(
    if is_copied {
      "Copied a link to this carol."
    } else {
      "Copy the page’s address to share this carol."
    }
  )
}

pub view Ending(verdict: Verdict) {
  live solo_notes = game.steps.size

  <section class="ending" aria-label="How it went">
    <h2 id="verdict" tabindex="-1" autofocus>{headline(verdict)}</h2>
    <ul>
      <Star title="The solo" is_earned={verdict.is_solo_whole()}>
        {notes_sung(verdict.solo, @solo_notes)}
      </Star>
      <Star title="The whole tune" is_earned={verdict.is_tune_whole()}>
        {notes_sung(verdict.total, verdict.notes)}
      </Star>
      <Star title="The fullest harmony" is_earned={verdict.is_fullest()}>
        {chords_sung(verdict)}
      </Star>
    </ul>
    if not verdict.is_fullest() {
      <details>
        <summary>"Show a best way home"</summary>
        <p>"Send in {verdict.best.order.map(who => who.title).join(", then ")}."</p>
      </details>
    }
  </section>
  <div class="next">
    <button class.primary={not verdict.is_tune_whole()} on.click={game.start_over()}>
      "Walk it again"
    </button>
    <button class.primary={verdict.is_tune_whole()} on.click={take_new_carol()}>
      "Another carol"
    </button>
    <button class="ghost small" on.click={await copy_link()}>
      <Icon name={icons.link}/>"Copy a link to this one"
    </button>
  </div>
}

view Star(title: Str, is_earned: Bool, children: view()) {
  <li class.earned={is_earned}>
    <span class="star" role="img" aria-label={if is_earned { "Earned" } else { "Not earned" }}>
      <Icon name={icons.star}/>
    </span>
    <strong>{title}</strong>
    <span class="figure">children()</span>
  </li>
}
