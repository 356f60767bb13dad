test outcome {
  :planted(:fig, 1)      => "1 troop noticed the new fig."
  :planted(:sourplum, 3) => "3 troops noticed the new sourplum."
  :planted(:fig, 0)      => "No troop can see that fig. Try nearer a rock."
}

expect hint(:fell) == "Tap a tree to fell it."

test mood {
  :some_feeding(1) => "One of them is still looking for fruit."
  :some_feeding(7) => "7 of them are still looking for fruit."
}

expect totals(Totals { troops: 235, broken_compromises: 5065, turned_back: 205 })
  == "235 troops · 5,065 compromises given up · 205 proposers turned back"

test cells {
  Line { angle: 90, counts: [2, 13], broke_at: 35 }     => ["90°", "2", "13", "35 paces"]
  Line { angle: none, counts: [0, 12], broke_at: none } => ["changed", "turned back", "12", "none broke"]
}
