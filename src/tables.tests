fn wrong_levels(tallies: [Tally]) -> List<Size> {
  entries = List.filled_by(tallies.size, level => Entry { level, tally: tallies[level] })
  split = split_of(entries, total_of(entries), 1) else return []
  split.wrong.map(entry => entry.level)
}

test "an input that's different in every case is no table, though it sorts them perfectly" {
  tallies = List.filled(each(5, 500), Tally { targets: 1 }) + List.filled(500, Tally { clean: 1 })
  expect wrong_levels(tallies).is_empty()
}

test "a small entry is only wrong if the rest are too seldom wrong for chance to explain it" {
  wrong: List<Tally> = [Tally { targets: 30 }, Tally { targets: 30 }, Tally { targets: 3 }]
  expect wrong_levels(wrong + List.filled(10, Tally { clean: 10 })) == [0, 1, 2]
  expect wrong_levels(wrong + List.filled(10, Tally { targets: 3, clean: 7 })) == [0, 1]
}
