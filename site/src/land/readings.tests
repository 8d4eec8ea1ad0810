import ../rules/flood { drain }
import ../rules/sketch { sketch }

test "a spot is described by its height, or by its water" {
  drainage = drain(sketch(["W 400000 100000 1700400 E"]))
  expect List.filled_by(5, cell => describe_spot(drainage, cell))
    == ["Western Sea", "400 m", "Lake at 400 m", "1,700 m", "Eastern Sea"]
}
