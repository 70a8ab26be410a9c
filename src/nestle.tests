import ./body { Body }
import ./geometry { vec }
import ./shapes { rectangle }

const joint = Joint { width: 200.0, shard_size: 2000.0 }

fn square_from(start: Trial, body_width: Int) -> Fit {
  grid = Grid(Body([rectangle(0, 0, body_width, 8000)]), 80.0, 1200.0)
  edge = feelers(rectangle(-1000, -1000, 1000, 1000), 8)
  nestle(grid, edge, joint, start, [0.5, 0.5, 0.3, 0.1, 0.03, 0.0, 0.0])
}

test "a square that's dropped askew near a corner squares up to it" {
  start = Trial { at: vec(each(900.0, 1450.0), each(1000.0, 1400.0)), angle: each(-0.2, 0.0, 0.25) }
  fit = square_from(start, 8000)

  // In a corner the grid reads up to a quarter of a cell too little, which holds the square off.
  expect (fit.trial.at - vec(1200.0, 1200.0)).max_abs_component() <= 20.0
  expect fit.trial.angle.abs() < 0.02
  expect fit.intrusion < 10.0 and fit.contact.is_near(4000.0, 300.0)
}

test "a square in the open stays put, and touches nothing" {
  start = Trial { at: vec(4000.0, 4000.0), angle: 0.3 }
  expect square_from(start, 8000) == Fit { trial: start, contact: 0.0, intrusion: 0.0 }
}

test "a square that's too wide for a channel still intrudes" {
  expect square_from(Trial { at: vec(1100.0, 4000.0), angle: 0.1 }, 2200).intrusion >= 99.0
}
