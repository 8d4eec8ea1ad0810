// The map that's on the table.
import browser
import worker
import ../land/atlas { MapId, sheet }
import ../land/landscape { landscape }
import ../paint/relief { pixels_per_cell }
import ../rules/drainage { Drainage }

pub data Chart { drainage: Frozen<Drainage>, picture: ImageData }

pub var id = MapId { country: :sierra, number: 1 }

// This is none while the map is being made.
pub var chart: Chart? = none
pub var has_failed = false

task make_chart {
  restart on @id

  @chart = none
  wanted = @id
  made = await worker.run(() => {
    drainage = landscape(wanted)
    (drainage, relief.pixels(drainage))
  })

  @has_failed = made is none
  (drainage, pixels) = made else return
  picture = ImageData(Uint8ClampedArray(pixels), sheet.columns * pixels_per_cell)
  @chart = Chart { drainage: Frozen.of(drainage), picture }
}
