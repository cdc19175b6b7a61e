test "rounds to whole steps, and leaves those alone" {
  timer = Equipment { max_irrigation: 25, step: 2.5 }
  expect (timer.round_down(4.39), timer.round_up(4.39)) == (2.5, 5)
  expect (timer.round_down(0.01), timer.round_up(0.01)) == (0, 2.5)
  expect (timer.round_down(7.5), timer.round_up(7.5)) == (7.5, 7.5)
}

test "the top setting is the most whole steps that a day allows" {
  expect Equipment { max_irrigation: 12, step: 4 }.top_setting() == 12
  expect Equipment { max_irrigation: 12, step: 5 }.top_setting() == 10
  expect Equipment { max_irrigation: 12, step: 12.01 }.top_setting() == 0
  expect Equipment { max_irrigation: 4.39, step: 0.01 }.top_setting() == 4.39
}
