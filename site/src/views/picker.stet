// Choosing a map, and passing it on.
import browser
import icons { Icon }
import widgets/toasts
import ../land/atlas { Country, MapId }
import ../state/survey
import ../state/weather
import ./share { ShareButton }

pub view Picker() {
  <section class="picker" aria-label="Choose a map">
    <h2 id="map-name">"{survey.id.country.title} no. {survey.id.number}"</h2>
    <p>{describe(survey.id.country)}</p>
    <div class="segmented" role="group" aria-label="Country">
      for country in Country.all {
        <button
          aria-pressed={country == survey.id.country}
          on.click={survey.open(MapId { ..survey.id, country })}
        >
          {country.title}
        </button>
      }
    </div>
    <div class="actions">
      <button class.primary={weather.has_cleared} on.click={survey.open_another()}>
        <Icon name={icons.mountain}/>"New map"
      </button>
      <button on.click={await copy_link()}><Icon name={icons.link}/>"Copy link"</button>
      <ShareButton/>
    </div>
  </section>
}

table describe(country: Country) -> Str {
  :sierra    => "Gentle: one bold range, with a few false spurs."
  :highlands => "Tricky: the highest ridge may not be the divide."
  :lakeland  => "Hard: low passes, and many doubtful lakes."
}

fn copy_link() {
  if await Clipboard.write(window.location.href) {
    toasts.show("Link copied. It opens this map, without your line.", kind: :success)
  } else {
    toasts.show("The link couldn't be copied. It's the one in the address bar.", kind: :error)
  }
}
