import ../rules/flood { drain }
import ../rules/sketch { sketch }

test "a journey counts each lake once, however many cells it covers" {
  drainage = drain(sketch(["W 400000 100000 600000 200000 300000 1700400 E"]))
  expect Journey(drainage, 5).story()
    == "From 600 m, it runs 2.5 km to the Western Sea, through 2 lakes."
  expect Journey(drainage, 6).story() == "From 1,700 m, it runs 0.5 km to the Eastern Sea."
}

test "a diagonal step is longer" {
  drainage = drain(sketch(["W 9 9 9 9 E", "W 9 9 5 9 E", "W 9 9 9 1 E"]))
  expect Journey(drainage, 9).kilometers().is_near(0.707 + 0.5, 0.001)
}
