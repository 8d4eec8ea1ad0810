// The color of a single drop's route, pin, badge and profile. The markup sets it, since a page test
// can read it there, and couldn't in a style sheet.
import ../rules/terrain { Sea }

pub table drop_color(sea: Sea) -> Literal {
  :west => "#146eeb"
  :east => "#e2630a"
}
