// Trace the Great Divide: draw the line between two seas' rainfall, and let a storm check it.
import ./views/map { MapFrame }
import ./views/steps { Steps }
import ./views/toolbar { Toolbar }

view Page() {
  <main>
    <header>
      <h1><small>"Trace the"</small>" Great Divide"</h1>
      <p>"Every drop of rain ends in one of two seas. Where do they part?"</p>
    </header>
    <section class="table" aria-label="Map table">
      <Toolbar/>
      <MapFrame/>
    </section>
    <section class="panel" aria-label="Your round"><Steps/></section>
  </main>
}
