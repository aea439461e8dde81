test "an angle moves evenly, and a half goes to the greater number" {
  expect List.filled_by(21, moment => angle_at(25, 80, 25, moment))
    == [25, 31, 36, 42, 47, 53, 58, 64, 69, 75, 80, 75, 69, 64, 58, 53, 47, 42, 36, 31, 25]
  expect [1, 5, 15, 19].map(moment => angle_at(-25, 0, -25, moment)) == [-22, -12, -12, -22]
  expect [9, 11, 20].map(moment => angle_at(0, -3, -70, moment)) == [-3, -10, -70]
}

test "only moments 0, 10 and 20 have a cue" {
  expect [0, 1, 9, 10, 11, 19, 20].map(moment => cue_at(moment))
    == [some(:start), none, none, some(:middle), none, none, some(:finish)]
}
