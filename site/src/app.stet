// Trace the Great Divide: draw the line between two seas' rainfall, and let a storm check it.
import widgets/toasts
import ./state/game
import ./state/keyboard
import ./state/score
import ./state/sharing { BrowserCopier, Copier }
import ./state/weather
import ./views/debrief { Explanation }
import ./views/help { Help }
import ./views/legend { Legend }
import ./views/map { MapFrame }
import ./views/outcome { Outcome, StormWatch }
import ./views/picker { Picker }
import ./views/steps { Steps }
import ./views/toolbar { Toolbar }

with Copier = BrowserCopier {}

view Page() {
  var shows_help = false

  <main on.keydown={keyboard.press_anywhere(event)}>
    <header>
      <h1><small>"Trace the"</small>" Great Divide"</h1>
      <p>
        "Every drop of rain ends in one of two seas. Where do they part? "
        <button class="link" on.click={@shows_help = true}>"How to tell"</button>
      </p>
    </header>
    <section class="table" aria-label="Map table">
      <Toolbar/>
      <MapFrame/>
      <Legend/>
    </section>
    <section class="panel" aria-label="Your round">
      match score.verdict {
        some(verdict) if weather.is_raining => <StormWatch land={verdict.land()}/>
        some(verdict) => <Outcome verdict={verdict}/>
        none => if not game.round.is_over { <Steps/> }
      }
      <Explanation/>
    </section>
    <Picker/>
    if @shows_help { <Help on.close={@shows_help = false}/> }
    <toasts.ToastList/>
  </main>
}
