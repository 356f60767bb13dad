fn record_of(runs: [List<Size>]) -> Record {
  var record = Record(3)
  for number, counts in runs { record.add(Line { angle: 90, counts, broke_at: number }) }
  record
}

test "a run is won by the single largest party, and by nobody if the largest are level" {
  record = record_of([[2, 2, 8], [5, 5, 2], [0, 12, 0], [4, 4, 4], [3, 3, 6]])
  expect record.runs == 5 and record.wins == [0, 1, 2]
}

test "the last five lines are kept, newest first, and the wins of them all" {
  record = record_of(List.filled(7, [6, 2, 4]))
  expect record.lines.map(line => line.broke_at) == [6, 5, 4, 3, 2]
  expect record.runs == 7 and record.wins == [7, 0, 0]
}
