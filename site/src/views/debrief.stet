// The list of what was misplaced, under the score, and the explanation of the entry that's chosen.
import ../debrief/lesson { Entry }
import ../state/debrief
import ../state/journeys
import ../state/survey

pub view Debrief() {
  <section id="debrief" aria-label="Debrief">
    if debrief.entries.is_empty() {
      <p>"Every valley was right."</p>
    } else {
      <h3>"Where you went wrong"</h3>
      <ol>
        for entry in debrief.entries { <li><EntryButton entry={entry}/></li> }
      </ol>
      if lesson.others(debrief.patches) is some(others) {
        <p id="others" class="muted">{others}</p>
      }
    }
  </section>
}

view EntryButton(entry: Entry) {
  <button
    aria-pressed={debrief.chosen?.letter == entry.letter}
    aria-controls="explanation"
    on.click={debrief.press_entry(entry.letter)}
  >
    <span class="letter">{entry.letter.text}</span>
    " "
    <span>
      {entry.summary()}
      if entry.warning(journeys.tested) is some(warning) { " " <small>{warning}</small> }
    </span>
  </button>
}

// The outer element is always there, so that a screen reader hears what appears in it.
pub view Explanation() {
  <div id="explanation" aria-live="polite">
    if debrief.chosen is some(chosen) and survey.chart is some(chart) {
      <div class="lesson">
        <h3>{chosen.title()}</h3>
        for paragraph in chosen.explanation(chart.drainage) { <p>{paragraph}</p> }
      </div>
    }
  </div>
}
