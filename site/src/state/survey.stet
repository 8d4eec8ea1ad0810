// The map that's on the table. The page's address names it, so that it can be shared.
import browser
import router
import worker
import ../labels/labels { summits }
import ../land/atlas { Country, MapId, MapNumber, last_number, sheet }
import ../land/landscape { landscape }
import ../paint/relief { pixels_per_cell }
import ../rules/drainage { Drainage }

pub data Chart { id: MapId, drainage: Frozen<Drainage>, picture: ImageData }

pub live id = MapId {
  country: Country.from_name(router.query("country") else "") else :sierra,
  number: MapNumber.of(router.query("map")?.to_int() else 1) else 1,
}

var latest: Chart? = none
pub var has_failed = false

// This is none while the map is being made.
pub live chart = if @latest?.id == @id { @latest } else { none }

// The summits that are labeled.
pub live peaks = @chart.map(it => summits(it.drainage.terrain)) else []

task make_chart {
  restart on @id

  @has_failed = false
  wanted = @id
  made = await worker.run(() => {
    drainage = landscape(wanted)
    (drainage, relief.pixels(drainage))
  })

  @has_failed = made is none
  (drainage, pixels) = made else return
  picture = ImageData(Uint8ClampedArray(pixels), sheet.columns * pixels_per_cell)
  @latest = Chart { id: wanted, drainage: Frozen.of(drainage), picture }
}

pub fn open(wanted: MapId) {
  if wanted != @id { router.push(address_of(wanted)) }
}

// The rest of the address stays, unless it has something that a link can't, such as a backslash.
pub fn drop_fragment() {
  router.replace(Href.on_this_site(router.url.cut('#').0) else address_of(@id))
}

fn address_of(map: MapId) -> Href { "?country={map.country.name}&map={map.number}" }

// This can be any number but the one that's open.
pub fn open_another() {
  open(MapId { ..@id, number: (@id.number + Random.below(last_number - 1)) % last_number + 1 })
}
