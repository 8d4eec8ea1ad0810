// The map is a stack of layers, in a frame that hears the pointer.
import browser
import extra/zoomable/buttons { Buttons }
import ../land/atlas { map_height, map_width, sheet }
import ../land/divide { true_divide }
import ../paint/answer { paint_answer }
import ../paint/lines { paint_divide, paint_line, paint_loose_ends }
import ../paint/marks { paint_guess }
import ../paint/pen { Pen, pen_for }
import ../paint/relief { pixels_per_cell }
import ../state/game
import ../state/keyboard
import ../state/pencil
import ../state/pointer
import ../state/survey { Chart }
import ../state/tools
import ../state/viewport
import ../state/weather
import ./callouts { Callouts }
import ./chosen { ChosenPatch }
import ./lettering { Lettering, SeaNames }
import ./routes { Routes }

const canvas_width = sheet.columns * pixels_per_cell
const canvas_height = sheet.rows * pixels_per_cell

pub view MapFrame() {
  <div class="frame">
    if survey.chart is some(chart) {
      <Layers key={chart.id} chart={chart}/>
      <div class="zoom">
        <Buttons
          can_zoom_in={viewport.scale < viewport.most_zoom}
          can_zoom_out={viewport.scale > 1.0}
          on.zoom={viewport.zoom_by(value)}
        />
      </div>
    } else if survey.has_failed {
      <p class="waiting" role="alert">"The map couldn't be made. Try reloading the page."</p>
    } else {
      <p class="waiting"><span class="spinner"></span>"Raising the mountains…"</p>
    }
  </div>
}

view Layers(chart: Chart) {
  <div
    id="map"
    class="with-{tools.in_hand.name}"
    role="application"
    aria-label="Map. The arrow keys move a crosshair, Enter taps there, and D puts the pencil down or lifts it."
    tabindex="0"
    on.mount={viewport.measure(element)}
    on.pointerdown={pointer.press(event)}
    on.pointermove={pointer.move(event)}
    on.pointerup={pointer.lift(event)}
    on.pointercancel={pointer.cancel(event)}
    on.pointerleave={pointer.leave(event)}
    on.keydown={keyboard.press_on_map(event)}
    on.blur={keyboard.put_away()}
    on.wheel={pointer.turn_wheel(event)}
  >
    <div
      class="sheet"
      style.left="{viewport.left}%"
      style.top="{viewport.top}%"
      style.width="{100.0 * viewport.scale}%"
      style.height="{100.0 * viewport.scale}%"
    >
      <Canvas
        id="relief"
        role="img"
        aria-label="Mountains between two seas"
        on.blank={value.put_image_data(chart.picture, 0, 0)}
      />
      <Marks chart={chart}/>
      <ChosenPatch/>
      // The lines lie under the labels and the pins. But the night would dim them there, so during
      // the storm they're placed above it instead.
      if not weather.is_raining { <Lines chart={chart}/> }
      <Lettering drainage={chart.drainage}/>
      <Routes/>
      <div class="night" class.fallen={weather.is_raining}></div>
      if weather.is_raining {
        <Lines chart={chart}/>
        <Rain chart={chart}/>
      }
      <SeaNames drainage={chart.drainage} is_lit={weather.is_raining}/>
    </div>
    <Callouts/>
  </div>
}

// A canvas is blank when it appears, and again if the browser resets its graphics, which also
// undoes the pen's scale. Each time, `on.blank` gets the pen, ready to paint with.
view Canvas(on.blank: Pen, ...canvas) {
  fn hand_over_pen(element: HTMLCanvasElement) { on.blank(pen_for(element) else return) }

  fn set_up(element: HTMLCanvasElement) {
    element.on_contextrestored(_ => hand_over_pen(element))
    hand_over_pen(element)
  }

  <canvas width={canvas_width} height={canvas_height} on.mount={set_up(element)} ...></canvas>
}

// The pen is the same one after a reset, so the storm carries on.
view Rain(chart: Chart) {
  var rain_pen: Pen? = none

  task fall {
    run while @rain_pen is not none

    await weather.play(@rain_pen else return, chart.drainage)
  }

  <Canvas id="rain" aria-hidden="true" on.blank={@rain_pen = value}/>
}

// A canvas that's painted when it's blank, and again whenever `shows` changes. So that has to have
// everything that `on.paint` goes by.
view Painting<T: Copy + Equal>(shows: T, on.paint: Pen, ...Canvas) {
  var kept_pen: Pen? = none

  task repaint {
    restart on shows

    on.paint(@kept_pen else return)
  }

  <Canvas
    aria-hidden="true"
    on.blank={
      @kept_pen = value
      on.paint(value)
    }
    ...
  />
}

view Marks(chart: Chart) {
  fn paint(pen: Pen) {
    if weather.has_cleared {
      paint_answer(pen, chart.drainage, pencil.line)
    } else {
      paint_guess(pen, chart.drainage, pencil.line)
    }
  }

  <Painting id="marks" shows={(pencil.line, weather.has_cleared)} on.paint={paint(value)}/>
}

// A thin line would blur on a canvas that's stretched by the zoom. So this one covers only the part
// of the sheet that's in the frame, and is painted again as that changes.
view Lines(chart: Chart) {
  live divide = if weather.has_cleared { true_divide(chart.drainage) } else { [] }

  fn paint(pen: Pen) {
    pen.clear_rect(0, 0, map_width, map_height)
    if pencil.line.is_empty() { return }
    zoom = viewport.scale
    pen.save()
    pen.translate(viewport.left / 100.0 * F64(map_width), viewport.top / 100.0 * F64(map_height))
    pen.scale(zoom, zoom)
    if game.round.is_over {
      paint_line(pen, pencil.line, zoom, weight: 0.65)
      paint_divide(pen, @divide, zoom)
    } else {
      paint_line(pen, pencil.line, zoom)
      paint_loose_ends(pen, pencil.line, zoom)
    }

    pen.restore()
  }

  <Painting
    id="lines"
    style.left="{-viewport.left / viewport.scale}%"
    style.top="{-viewport.top / viewport.scale}%"
    style.width="{100.0 / viewport.scale}%"
    style.height="{100.0 / viewport.scale}%"
    shows={(pencil.line, game.round.is_over, @divide, viewport.scale, viewport.left, viewport.top)}
    on.paint={paint(value)}
  />
}
