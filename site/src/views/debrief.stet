// The list of what was misplaced, under the score.
import ../land/lesson
import ../state/debrief
import ../state/game

pub view Debrief() {
  <section id="debrief" aria-label="Debrief">
    if debrief.entries.is_empty() {
      <p>"Every valley was right."</p>
    } else {
      <h3>"Where you went wrong"</h3>
      <ol>
        for entry in debrief.entries {
          <li>
            <span class="letter">{entry.letter.text}</span>
            " "
            <span>
              {entry.summary()}
              if entry.warning(game.test_journeys) is some(warning) { " " <small>{warning}</small> }
            </span>
          </li>
        }
      </ol>
      if lesson.others(debrief.patches) is some(others) { <p id="others" class="muted">{others}</p> }
    }
  </section>
}
