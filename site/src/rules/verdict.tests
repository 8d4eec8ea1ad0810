import ./flood { drain }
import ./sketch { sketch }

test "each cell of land is right, or ran one way against its claim" {
  drainage = drain(sketch(["W 2 3 4 9 5 1 E"]))
  sides: List<Sea> = [:east, :west, :east, :east, :west, :west, :east, :west]
  expect judge(drainage, sides) == Verdict { right: 3, ran_west: 2, ran_east: 1 }
}

test "one wrong cell in thousands isn't rounded up to a perfect score" {
  verdict = Verdict { right: 13_999, ran_west: 1, ran_east: 0 }
  expect verdict.percent() == "99.9%" and rank(verdict.per_thousand()) == "Master surveyor"
}
