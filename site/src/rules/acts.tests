test "the seats are spread evenly round the ring, to the degree" {
  expect Act.wrong_chain.seats() == [0, 60, 120, 180, 240, 300]
  expect Act.critic.seats() == [0, 51, 102, 154, 205, 257, 308]
  expect Act.all.map(act => act.seats().size) == [10, 6, 10, 7, 14]
}

test "the critic sits at the right of the stage, and comes to no other act" {
  act = each(Act.all)
  critics = act.seats().filter(seat => act.is_critic(seat))
  expect critics == if act == :critic { [0] } else { [] }
}

test "only the heirloom's weight is fixed" {
  expect Act.all.filter(act => act.has_fixed_weight()) == [:heirloom]
}

test "the acts follow in order, and none follows the full house" {
  expect Act.all.filter_map(act => act.next()) == [:wrong_chain, :heirloom, :critic, :full_house]
  expect Act.full_house.next() is none
}
