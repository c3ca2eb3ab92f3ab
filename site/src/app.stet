import widgets/toasts
import ./chart { Chart }
import ./controls { Controls }
import ./ending { Ending }
import ./game
import ./keys
import ./scene { Scene }
import ./speaker { Speaker, WebSpeaker }
import ./stand { Stand }
import ./toolbar { Toolbar }

with Speaker = WebSpeaker {}

view Page() {
  <main class="dark" on.keydown={keys.handle(event)}>
    <header>
      <hgroup>
        <h1>"One Fewer Caroler"</h1>
        <p>"{game.song.title}, no. {game.song.number}"</p>
      </hgroup>
      <Toolbar/>
    </header>
    <div class="stage">
      if game.is_link_damaged {
        <div class="notice">
          <p id="notice" role="alert">"That link names no carol, so here’s a new one."</p>
        </div>
      }

      // A new key stops the lane from sliding all the way back to the chapel.
      <Scene key={game.attempt}/>
      <div class="apron">
        if game.verdict is some(verdict) {
          <Ending verdict={verdict}/>
        } else {
          <Stand/>
          <Controls/>
        }
      </div>
    </div>
    <Chart/>
    <toasts.ToastList/>
  </main>
}
