import ./chart { Chart }
import ./controls { Controls }
import ./game
import ./scene { Scene }
import ./speaker { Speaker, WebSpeaker }
import ./stand { Stand }

with Speaker = WebSpeaker {}

view Page() {
  <main class="dark">
    <header>
      <hgroup>
        <h1>"One Fewer Caroler"</h1>
        <p>"{game.song.title}, no. {game.song.number}"</p>
      </hgroup>
    </header>
    <div class="stage">
      <Scene/>
      <div class="apron">
        <Stand/>
        <Controls/>
      </div>
    </div>
    <Chart/>
  </main>
}
