import browser
import router
import worker
import ./land/atlas { Country, MapId, MapNumber, sheet }
import ./land/landscape { landscape }
import ./paint/relief { pixels_per_cell }

fn print_map(canvas: HTMLCanvasElement) {
  id = MapId {
    country: Country.from_name(router.query("country") else "") else :sierra,
    number: MapNumber.of(router.query("map")?.to_int() else 1) else 1,
  }

  pixels = await worker.run(() => relief.pixels(landscape(id))) else return
  pen = canvas.get_context("2d") else return
  pen.put_image_data(ImageData(Uint8ClampedArray(pixels), canvas.width), 0, 0)
}

view Page() {
  <main>
    <canvas
      width={sheet.columns * pixels_per_cell}
      height={sheet.rows * pixels_per_cell}
      style.width="1060px"
      role="img"
      aria-label="A mountain map"
      on.mount={await print_map(element)}
    ></canvas>
  </main>
}
