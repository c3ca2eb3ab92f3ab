// What's shown in place of the words and the controls, once the last verse is over.
import browser
import icons { Icon }
import widgets/toasts
import ./game
import ./verdict { Verdict, judge }

fn headline(verdict: Verdict) -> Text {
  name = verdict.soloist.title
  if verdict.is_fullest() {
    return "{name} brings it home. No walk could have gone better."
  }

  if verdict.is_tune_whole() { return "{name} brings it home, and not a note was dropped." }
  if verdict.is_solo_whole() { return "{name} finishes the tune alone." }
  "{name} can’t carry the last verse alone."
}

// The address always names the carol.
fn copy_link() {
  is_copied = await Clipboard.write(window.location.href)
  toasts.show(
    if is_copied {
      "Copied a link to this carol."
    } else {
      "Copy the page’s address to share this carol."
    }
  )
}

pub view Ending() {
  live verdict = judge(game.song, game.walk.indoors)
  live solo_notes = game.steps.size

  <section class="ending" aria-label="How it went">
    <h2 id="verdict" tabindex="-1" autofocus>{headline(@verdict)}</h2>
    <ul>
      <Star title="The solo" is_earned={@verdict.is_solo_whole()}>
        "{@solo_notes - @verdict.solo.lost} of {@solo_notes} notes"
      </Star>
      <Star title="The whole tune" is_earned={@verdict.is_tune_whole()}>
        "{@verdict.notes - @verdict.total.lost} of {@verdict.notes} notes"
      </Star>
      <Star title="The fullest harmony" is_earned={@verdict.is_fullest()}>
        "{@verdict.total.full_chords} full chords; the best walk has {@verdict.best.tally.full_chords}"
      </Star>
    </ul>
    if not @verdict.is_fullest() {
      <details>
        <summary>"Show a best way home"</summary>
        <p>"Send in {@verdict.best.order.map(who => who.title).join(", then ")}."</p>
      </details>
    }
  </section>
  <div class="next">
    <button class.primary={not @verdict.is_tune_whole()} on.click={game.start_over()}>
      "Walk it again"
    </button>
    <button class.primary={@verdict.is_tune_whole()} on.click={game.compose_another()}>
      "Another carol"
    </button>
    <button class="ghost small" on.click={await copy_link()}>
      <Icon name={icons.link}/>"Copy a link to this one"
    </button>
  </div>
}

view Star(title: Str, is_earned: Bool, children: view()) {
  <li class.earned={is_earned}>
    <span class="star" role="img" aria-label={if is_earned { "Earned" } else { "Not earned" }}>
      <Icon name={icons.star}/>
    </span>
    <strong>{title}</strong>
    <span class="figure">children()</span>
  </li>
}
