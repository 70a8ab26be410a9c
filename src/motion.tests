import ./shapes { point }

fn key(time: Int, x: Int) -> Key { Key { time, pose: Pose { at: point(x, -x), angle: x } } }

const flight = Flight {
  shard: 0,
  burst: key(1000, 0),
  slowed: key(2000, 900),
  takeoff: key(4000, 1000),
  landing: key(5000, -500),
}

test "a shard appears at its burst, passes through each key, and stays at the last" {
  expect pose_at(flight, 999.999) is none
  for each_key in keys(flight) {
    expect pose_at(flight, F64(each_key.time)) == Passing(each_key.pose)
  }

  expect pose_at(flight, F64.infinity()) == Passing(flight.landing.pose)
}

test "a shard drifts evenly" {
  pose = pose_at(flight, 2500.0) else panic("it has burst")
  expect (pose.at - vec(925.0, -925.0)).length() < 1e-6 and (pose.degrees - 92.5).abs() < 1e-6
}
