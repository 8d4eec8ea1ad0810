// The panel during the storm, and after it.
import icons { Icon }
import ../rules/verdict { Verdict, rank }
import ../state/game
import ../state/journeys
import ../state/score
import ../state/weather
import ./debrief { Debrief }
import ./profile { Profile }

pub view StormWatch(land: Int) {
  // On a small screen, the storm's button is well below the map.
  task show_the_map {
    await next_draw()
    Window.scroll_into_view("map")
  }

  <div class="outcome">
    <h2>"The storm is checking your line"</h2>
    <p class="muted">
      "One drop falls on each cell, in the color that you gave it. The large ones are heading for "
      "the other sea."
    </p>
    // This stays clear of where "Try again" appears, which a late press would otherwise hit.
    <button autofocus on.click={weather.stop()}>"Skip to the score"</button>
    <dl>
      <Figure label="In the sea you chose" count={weather.tally.right}/>
      <Figure label="In the other sea" count={weather.tally.wrong}/>
      <Figure label="Still to come" count={land - weather.tally.right - weather.tally.wrong}/>
    </dl>
  </div>
}

pub view Outcome(verdict: Verdict) {
  ruler = score.ruler_verdict else return

  <div class="outcome">
    <div id="score" tabindex="-1" autofocus>
      <h2>{rank(verdict.mistakes(), ruler.mistakes()).title}</h2>
      <p class="score">{verdict.right.with_commas()}</p>
      <p>"of {verdict.land().with_commas()} cells on the correct side ({verdict.percent()})"</p>
      <p id="mistakes">
        "You misplaced {verdict.mistakes().with_commas()}, and a straight line "
        "{ruler.mistakes().with_commas()}."
      </p>
    </div>
    <dl>
      <Figure label="Claimed west, ran east" count={verdict.ran_east}/>
      <Figure label="Claimed east, ran west" count={verdict.ran_west}/>
      <Figure label="A straight line down the middle scores" count={ruler.right}/>
    </dl>
    <div class="actions">
      <button on.click={weather.start()}><Icon name={icons.cloud_rain}/>"Replay"</button>
      <button on.click={game.try_again()}><Icon name={icons.rotate_ccw}/>"Try again"</button>
    </div>
    <div>
      <p id="followed" class="muted">
        {journeys.followed?.story() else "Point anywhere on the land to see where its rain goes."}
      </p>
      if journeys.followed is some(followed) { <Profile journey={followed}/> }
    </div>
    <Debrief/>
  </div>
}

view Figure(label: Str, count: Int) {
  <div><dt>{label}</dt><dd>{count.with_commas()}</dd></div>
}
