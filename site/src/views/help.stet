// A short lesson in reading a divide from a map, and the keys.
import widgets/dialog { Dialog }
import widgets/shortcuts
import ../state/keyboard

pub view Help(on.close) {
  <Dialog aria-label="How to find a divide" on.close={on.close()}>
    <div class="help">
      // Otherwise the focus would go to the button, and scroll a small screen to the bottom.
      <h2 tabindex="-1" autofocus>"How to find a divide"</h2>
      <ul>
        <li>
          <strong>"Rain crosses contours at right angles. "</strong>
          "Contours bend uphill in a valley, and downhill on a ridge. The light is from the "
          "north-west."
        </li>
        <li>
          <strong>"Work up from the coast. "</strong>
          "Follow a valley inland to its head. The divide passes between the heads of valleys that "
          "lead to different seas, and that needn't be the highest ground."
        </li>
        <li>
          <strong>"A lake fills until it spills, "</strong>
          "over the lowest point of its rim. One test drop in a lake settles its whole basin."
        </li>
        <li><strong>"No rain leaves by the top or the bottom "</strong>"of the map."</li>
      </ul>
      <p>"For a closer look, pinch or press +. Then scroll, or drag with two fingers, to move."</p>
      <h2>"Keys"</h2>
      <p>
        "On the map, the arrows move a crosshair, and go faster with Shift. Enter adds to the line "
        "or spends a drop there, and + and - zoom."
      </p>
      <p>
        "D puts the pencil down at the crosshair, and the arrows then draw, so you can redraw a "
        "stretch. D or Enter lifts it, and Escape abandons the stroke."
      </p>
      <p>
        "After the storm, Enter on a lettered patch explains it, and Escape goes back to the whole "
        "map."
      </p>
      <shortcuts.Sheet commands={keyboard.commands}/>
      <button class="primary" on.click={on.close()}>"Back to the map"</button>
    </div>
  </Dialog>
}
