// Paints the land that the player's line gives to each sea.
import browser
import ../land/atlas { map_height, map_width }
import ../land/readings { is_lake }
import ../rules/drainage { Drainage }
import ../rules/guess
import ../rules/point { Point }
import ../rules/terrain { Sea }
import ./pen { Pen, wash, wash_color }

pub fn paint_guess(pen: Pen, drainage: Drainage, line: [Point]) {
  pen.clear_rect(0, 0, map_width, map_height)
  if line.is_empty() { return }
  tint_sides(pen, drainage, guess.sides(drainage.terrain.grid, line))
}

// Lakes are left clear, since orange would turn them gray.
pub fn tint_sides(pen: Pen, drainage: Drainage, sides: [Sea]) {
  wash(pen, cell => {
    [red, green, blue] = wash_color(sides[cell])
    is_dry = drainage.terrain.is_land(cell) and not is_lake(drainage, cell)
    [red, green, blue, if is_dry { 40 } else { 0 }]
  })
}
