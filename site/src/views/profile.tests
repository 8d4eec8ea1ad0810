import ../rules/flood { drain }
import ../rules/sketch { sketch }

test "the water stays level over a hollow, while the ground dips" {
  route = Journey(drain(sketch(["W 20000 10000 30000 40000 90000 E"])), 4)
  expect skyline(route, it => it.water) == "0.0,0.0 65.0,12.0 130.0,24.0 195.0,24.0 260.0,48.0"
  expect skyline(route, it => it.ground) == "0.0,0.0 65.0,12.0 130.0,36.0 195.0,24.0 260.0,48.0"
}

test "a profile shows water above the ground just where the story has a lake" {
  depth = each(0, 1, 4600, 5000, 5001, 9000)
  route = Journey(drain(sketch(["W 20000 {20_000 - depth} 30000 90000 E"])), 3)
  expect (skyline(route, it => it.ground) != skyline(route, it => it.water)) == (depth > 5000)
  expect route.story().contains("1 lake") == (depth > 5000)
}
