const start = Dancer { spot: Spot { x: 0, y: 0 }, facing: :east, spine: :east }

test "steps and leaps go the way that the dancer faces" {
  role = each(Role.all)
  expect start.after(:step, role).spot == Spot { x: 1, y: 0 }
  expect start.after(:turn(:left), role).after(:leap(4), role)
    == Dancer { spot: Spot { x: 0, y: 4 }, facing: :north, spine: :east }
}

test "turning and rearing keep a dancer on the same pole" {
  move: Move = each(:turn(:left), :turn(:right), :rear)
  expect start.after(move, each(Role.all)).spot == start.spot
}

test "a wheel swings the head one way and the tail the other" {
  expect start.after(:wheel(:left), :head)
    == Dancer { spot: Spot { x: -1, y: 1 }, facing: :north, spine: :north }
  expect start.after(:wheel(:left), :tail).spot == Spot { x: 1, y: -1 }
}

test "four wheels bring a dancer home" (side: Side, role: Role) {
  var dancer = start
  for _ in 0..4 { dancer = dancer.after(:wheel(side), role) }
  expect dancer == start
}
