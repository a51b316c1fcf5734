test "no pose stretches or shrinks a bone" {
  pose = pose_for(each(Role.all), each(Stance.all))
  expect 44 <= (pose.shoulder - pose.hip).length() <= 50
  for leg in [pose.near_leg, pose.far_leg] {
    expect 36 <= (leg.joint - pose.hip).length() <= 46
    expect 31 <= (leg.end - leg.joint).length() <= 46
  }
}

test "a dancer who isn't travelling has a foot on the plate" {
  pose = pose_for(each(Role.all), stance_for(each(none, Move.rear, Move.turn(:left))))
  expect pose.far_leg.end.y == -9 and pose.far_leg.end.x.abs() < 17
}
