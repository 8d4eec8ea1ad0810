// Trace the Great Divide: draw the line between two seas' rainfall, and let a storm check it.
import widgets/toasts
import ./state/game
import ./state/weather
import ./views/outcome { Outcome, StormWatch }
import ./views/legend { Legend }
import ./views/map { MapFrame }
import ./views/picker { Picker }
import ./views/steps { Steps }
import ./views/toolbar { Toolbar }

view Page() {
  <main>
    <header>
      <h1><small>"Trace the"</small>" Great Divide"</h1>
      <p>"Every drop of rain ends in one of two seas. Where do they part?"</p>
    </header>
    <section class="table" aria-label="Map table">
      <Toolbar/>
      <MapFrame/>
      <Legend/>
    </section>
    <section class="panel" aria-label="Your round">
      match game.verdict {
        some(verdict) if weather.is_raining => <StormWatch land={verdict.land()}/>
        some(verdict) => <Outcome verdict={verdict}/>
        none => if not game.round.is_over { <Steps/> }
      }
    </section>
    <Picker/>
    <toasts.ToastList/>
  </main>
}
