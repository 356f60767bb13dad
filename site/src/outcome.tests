test "what Plant did comes back with Plant, until Fell does something" {
  var status = Status()
  status.note(:planted(:fig, 3))
  status.note(none)
  expect Tool.all.map(tool => status.told_with(tool)) == [:planted(:fig, 3), none, none, none]

  status.note(:nothing_to_fell)
  expect Tool.all.map(tool => status.told_with(tool)) == [none, :nothing_to_fell, none, none]
}

test "a refusal or a miss is told with every tool, until the next thing that's noted" {
  passing = each(Outcome.refused(:no_parties), :nothing_to_stage, :nobody_to_watch)
  var status = Status()
  status.note(:no_room)
  status.note(passing)
  expect Tool.all.all(tool => status.told_with(tool) == passing)

  next: Outcome? = each(none, some(Outcome.planted(:fig, 0)))
  status.note(next)
  expect status.told_with(:plant) == (next else :no_room) and status.told_with(:stage) is none
}
