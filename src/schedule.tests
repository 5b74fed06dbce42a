test "a feed can't show two things at once, but the two feeds can" {
  pip = Show { feed: :main, start: 360, end: 375, title: "Pip" }
  var schedule = Schedule.new()
  schedule.add(pip)
  expect schedule.add(pip) fails Clash { .. }
  expect schedule.add(Show { ..pip, start: 374, end: 390 }) fails Clash { .. }
  schedule.add(Show { ..pip, start: 375, end: 390 })
  schedule.add(Show { ..pip, feed: :plus1 })
  expect schedule.shows.size == 3
}

test "a junction is where a programme starts or ends on that feed" {
  var schedule = Schedule.new()
  schedule.add(Show { feed: :main, start: 360, end: 375, title: "Pip" })
  expect schedule.has_junction(:main, 360) and schedule.has_junction(:main, 375)
  expect not schedule.has_junction(:main, 370) and not schedule.has_junction(:plus1, 360)
}
