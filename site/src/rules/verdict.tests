import ./flood { drain }
import ./sketch { sketch }

test "each cell of land is right, or ran one way against its claim" {
  drainage = drain(sketch(["W 2 3 4 9 5 1 E"]))
  sides: List<Sea> = [:east, :west, :east, :east, :west, :west, :east, :west]
  expect judge(drainage, sides) == Verdict { right: 3, ran_west: 2, ran_east: 1 }
}

test "one wrong cell in thousands isn't rounded up to a perfect score" {
  verdict = Verdict { right: 13_999, ran_west: 1, ran_east: 0 }
  expect verdict.percent() == "99.9%" and rank(verdict.mistakes(), 1347) == :master_surveyor
}

test Verdict.percent {
  Verdict { right: 0, ran_west: 4, ran_east: 3 }   => "0.0%"
  Verdict { right: 1, ran_west: 199, ran_east: 0 } => "0.5%"
  Verdict { right: 2, ran_west: 0, ran_east: 1 }   => "66.6%"
  Verdict { right: 9, ran_west: 1, ran_east: 0 }   => "90.0%"
  Verdict { right: 7, ran_west: 0, ran_east: 0 }   => "100.0%"
}

fn title(mistakes: Size, ruler_mistakes: Size) -> Text { rank(mistakes, ruler_mistakes).title }

// The straight line misplaces 1,347 cells of Sierra no. 1. With 100, each share is met exactly.
test title {
  0, 1347    => "Flawless"
  1, 1347    => "Master surveyor"
  134, 1347  => "Master surveyor"
  135, 1347  => "Mountain guide"
  336, 1347  => "Mountain guide"
  337, 1347  => "Ridge walker"
  673, 1347  => "Ridge walker"
  674, 1347  => "Day hiker"
  1346, 1347 => "Day hiker"
  1347, 1347 => "Lost in the clouds"
  10, 100    => "Master surveyor"
  25, 100    => "Mountain guide"
  50, 100    => "Ridge walker"
  0, 0       => "Flawless"
  1, 0       => "Lost in the clouds"
}
