// A forecast, drawn as colors on the grid.
import browser
import ../rules/election { Rule }
import ../rules/forecast { Forecast }
import ../rules/grid { all_spots, spot_size }
import ../rules/lineup { Flavor }

// The chosen cart's winning spots are tinted and outlined. Every other spot has just a sprinkle of
// its winner's color, which leaves the sand showing.
pub fn draw(pen: CanvasRenderingContext2D, forecast: Forecast, rule: Rule) {
  for flavor in Flavor.all {
    pen.fill_style = flavor.bright
    fill_spots(pen, forecast, rule, flavor, if flavor == forecast.flavor { 23.0 } else { 5.0 })
  }

  outline(pen, forecast, rule)
}

// Sprinkles would be too small to see in a thumbnail, so this has pale colors in their place.
pub fn draw_small(pen: CanvasRenderingContext2D, forecast: Forecast, rule: Rule) {
  for flavor in Flavor.all {
    pen.fill_style = if flavor == forecast.flavor { flavor.bright } else { flavor.pale }
    fill_spots(pen, forecast, rule, flavor, F64(spot_size))
  }

  outline(pen, forecast, rule)
}

fn fill_spots(
  pen: CanvasRenderingContext2D,
  forecast: Forecast,
  rule: Rule,
  winner: Flavor,
  size: F64,
) {
  for spot in all_spots {
    if forecast.winner_at(rule, spot) != winner { continue }
    pen.fill_rect(F64(spot.center().x) - size / 2.0, F64(spot.center().y) - size / 2.0, size, size)
  }
}

// Draws each edge that has a winning spot on just one side.
fn outline(pen: CanvasRenderingContext2D, forecast: Forecast, rule: Rule) {
  half = spot_size / 2
  sides: [(i8, i8)] = [(-1, 0), (1, 0), (0, -1), (0, 1)]
  pen.begin_path()
  for spot in all_spots {
    if not forecast.wins_at(rule, spot) { continue }
    for (across, down) in sides {
      if spot.shifted(across, down) is some(next) and forecast.wins_at(rule, next) { continue }
      (x, y) = (spot.center().x + across * half, spot.center().y + down * half)
      pen.move_to(x - down * half, y - across * half)
      pen.line_to(x + down * half, y + across * half)
    }
  }

  pen.stroke_style = forecast.flavor.color
  pen.line_width = 2.5
  pen.line_cap = :round
  pen.stroke()
}
