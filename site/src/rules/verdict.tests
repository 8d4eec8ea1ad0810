import ./flood { drain }
import ./sketch { sketch }

test "each cell of land is right, or ran one way against its claim" {
  drainage = drain(sketch(["W 2 3 4 9 5 1 E"]))
  sides: List<Sea> = [:east, :west, :east, :east, :west, :west, :east, :west]
  expect judge(drainage, sides) == Verdict { right: 3, ran_west: 2, ran_east: 1 }
}

test "one wrong cell in thousands isn't rounded up to a perfect score" {
  verdict = Verdict { right: 13_999, ran_west: 1, ran_east: 0 }
  expect verdict.percent() == "99.9%" and rank(verdict.per_thousand()) == "Master surveyor"
}

test Verdict.percent {
  Verdict { right: 0, ran_west: 4, ran_east: 3 }   => "0.0%"
  Verdict { right: 1, ran_west: 199, ran_east: 0 } => "0.5%"
  Verdict { right: 2, ran_west: 0, ran_east: 1 }   => "66.6%"
  Verdict { right: 9, ran_west: 1, ran_east: 0 }   => "90.0%"
  Verdict { right: 7, ran_west: 0, ran_east: 0 }   => "100.0%"
}

test rank {
  1000 => "Flawless"
  999  => "Master surveyor"
  990  => "Master surveyor"
  989  => "Mountain guide"
  975  => "Mountain guide"
  974  => "Ridge walker"
  950  => "Ridge walker"
  949  => "Day hiker"
  900  => "Day hiker"
  899  => "Lost in the clouds"
}
