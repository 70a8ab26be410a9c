// Slides and turns one shard until it lies snugly against its neighbors, as a hand would.
import vectors { Vec3, vec3 }
import ./geometry { Point, Vec, direction }
import ./grid { Grid }

// A point on a shard's edge, and how much of the edge it stands for.
pub data Feeler { offset: Vec, length: F64 }

// `per_side` feelers on each side of the loop, starting at its corners.
pub fn feelers(edge: [Point], per_side: Size) -> List<Feeler> {
  geometry.edges(edge).flat_map(side => {
    List.filled_by(per_side, at => Feeler {
      offset: side.from.vec().mix(side.to.vec(), F64(at) / F64(per_side)),
      length: side.length() / F64(per_side),
    })
  })
}

// The clearance to aim for, and the size of a typical shard, which scales everything else.
pub data Joint { width: F64, shard_size: F64 }

// A Pose while it's being searched for, with the angle in radians.
pub data Trial { at: Vec, angle: F64 }

// `contact` is the length of edge that lies along a neighbor, less the length that leaves a gap too
// thin to fill. `intrusion` is how far the worst feeler reaches into the joint.
pub data Fit { trial: Trial, contact: F64, intrusion: F64 }

// Each round, feelers that intrude push back, and those near an obstacle are drawn to it. The draw
// fades to nothing, so that the last rounds only clear the joint.
pub fn nestle(grid: Grid, edge: [Feeler], joint: Joint, start: Trial, draws: [F64]) -> Fit {
  var trial = start
  for draw in draws { trial = nudged(grid, edge, joint, trial, draw) }

  turning = direction(trial.angle)
  var contact = 0.0, intrusion = 0.0
  for feeler in edge {
    slack = grid.read(trial.at + feeler.offset.rotate(turning)).clearance - joint.width
    intrusion = max(intrusion, -slack)
    contact += feeler.length * worth(max(slack, 0.0) / joint.shard_size)
  }

  Fit { trial, contact, intrusion }
}

// What a length of edge is worth when it's this many shard sizes farther from an obstacle than it
// needs.
fn worth(slack: F64) -> F64 {
  max(1.0 - slack / 0.11, 0.0) - 0.25 * max(1.0 - (slack - 0.17).abs() / 0.17, 0.0)
}

// One Gauss-Newton step in x, y and the angle. The angle is scaled to a length, like the other two.
fn nudged(grid: Grid, edge: [Feeler], joint: Joint, trial: Trial, draw: F64) -> Trial {
  lever = 0.5 * joint.shard_size
  range = 0.25 * joint.shard_size
  turning = direction(trial.angle)

  // The rows start with a little stiffness, so that one obstacle alone doesn't let the shard skate
  // away.
  var rows = [vec3(0.05, 0.0, 0.0), vec3(0.0, 0.05, 0.0), vec3(0.0, 0.0, 0.05)]
  var force = vec3(0.0, 0.0, 0.0)
  for feeler in edge {
    arm = feeler.offset.rotate(turning)
    reading = grid.read(trial.at + arm)
    slack = reading.clearance - joint.width
    if slack >= range { continue }

    weight = if slack < 0.0 { 1.0 } else { draw * (1.0 - slack / range) }
    effect = Vec3.of(reading.slope, arm.cross(reading.slope) / lever)
    rows[0] += effect * (weight * effect.x)
    rows[1] += effect * (weight * effect.y)
    rows[2] += effect * (weight * effect.z)
    force -= effect * (weight * slack)
  }

  wanted = solve(rows, force)
  step = wanted * (range / max(wanted.length(), range))
  Trial { at: trial.at + step.xy(), angle: trial.angle + step.z / lever }
}

// Cramer's rule, for a symmetric matrix that's positive definite.
fn solve(rows: [Vec3<F64>; 3], right: Vec3<F64>) -> Vec3<F64> {
  first = rows[1].cross(rows[2])
  vec3(first.dot(right), rows[2].cross(rows[0]).dot(right), rows[0].cross(rows[1]).dot(right))
    / rows[0].dot(first)
}
