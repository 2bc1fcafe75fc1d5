test "the seats are spread evenly round the ring, to the degree" {
  expect Act.wrong_chain.seats() == [0, 60, 120, 180, 240, 300]
  expect Act.critic.seats() == [0, 51, 102, 154, 205, 257, 308]
  expect Act.all.map(act => act.seats().size) == [10, 6, 10, 7, 14, 6, 8, 10, 12]
}

test "the critic sits at the right of the stage, and comes to no other act" {
  act = each(Act.all)
  critics = act.seats().filter(seat => act.is_critic(seat))
  expect critics == if act == :critic { [0] } else { [] }
}

test "only the heirloom's weight is fixed" {
  expect Act.all.filter(act => act.has_fixed_weight()) == [:heirloom]
}

test "the acts follow in order, and none follows Act V, whatever the request" {
  expect Act.all.filter_map(act => act.next())
    == [:wrong_chain, :heirloom, :critic, :full_house, :six_points]
  expect Act.six_points.versions().all(act => act.next() is none)
}

test "only Act V has requests, and each has as many volunteers as points" {
  requested = Act.all.filter(act => act.request() is not none)
  expect requested == Act.six_points.versions()
  expect requested.map(act => act.request()?.points) == [some(6), some(8), some(10), some(12)]
  expect requested.map(act => act.seat_count) == [6, 8, 10, 12]
}

test "Act V starts with the overture's settings, but no twist" {
  act = each(Act.six_points.versions())
  expect act.first_tuning() == Tuning { weight: 80, length: 300, stiffness: 80 }
  expect act.first_pull() == Pull { down: 95, aside: 30, bearing: 0, twist: 0 }
}
