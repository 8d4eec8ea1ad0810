import ./grid { Grid }
import ./terrain { Height, Sea, Terrain }

// Builds a terrain from rows such as "W 3 9 2 E", where a letter is a sea and a number is a height.
pub fn sketch(rows: [Str]) -> Terrain {
  var heights = List<Height>(), seas = List<Sea?>()
  for row in rows {
    for word in row.words() {
      heights.push(word.to_int() else 0)
      seas.push(match word {
        "W" => :west
        "E" => :east
        else => none
      })
    }
  }

  Terrain { grid: Grid { columns: heights.size / rows.size, rows: rows.size }, heights, seas }
}
