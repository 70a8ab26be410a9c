import ./shapes { point }
import ./timing { Span }

fn key(time: Int, x: Int) -> Key { Key { time, pose: Pose { at: point(x, -x), angle: x } } }

const flight = Flight {
  shard: 0,
  burst: key(1000, 0),
  slowed: key(2000, 900),
  takeoff: key(4000, 1000),
  landing: key(5000, -500),
}

test "a shard appears at its burst, passes through each key, and stays at the last" {
  expect pose_at(flight, 999.999) is none
  for each_key in keys(flight) {
    expect pose_at(flight, F64(each_key.time)) == Passing(each_key.pose)
  }

  expect pose_at(flight, F64.infinity()) == Passing(flight.landing.pose)
}

test "a shard drifts evenly" {
  pose = pose_at(flight, 2500.0) else panic("it has burst")
  expect (pose.at - vec(925.0, -925.0)).length() < 1e-6 and (pose.degrees - 92.5).abs() < 1e-6
}

test "the plates stay zoomed until they shrink, and then aren't zoomed at all" {
  zoom = Zoom { pivot: vec(200.0, 20.0), scale: 3.0, at: vec(-800.0, 60.0) }
  close_up = CloseUp { zoom, shrinking: Span { begin: 1500, duration: 500 } }
  expect zoom_at(close_up, each(0.0, 1500.0)) == zoom
  expect zoom_at(close_up, each(2000.0, F64.infinity())) is none

  halfway = zoom_at(close_up, 1750.0) else panic("they're shrinking")
  expect (halfway.scale - 2.0).abs() < 1e-6 and (halfway.at - vec(-300.0, 40.0)).length() < 1e-6
}
