import ./samples { average, header }

test "any column of the setup may be there without the others" {
  row = "Avery,40,44,50,24,80,100,40,145,135"
  expect read_team("heel_mm,{header}\n 12 ,{row}").entries
    == [Entry { lifter: Lifter { ..average, heel_mm: 12 } }]
  expect read_team("{header},bar_position\n{row}, low").entries
    == [Entry { lifter: Lifter { ..average, bar_position: :low } }]

  down_s = each(1..=10)
  expect read_team("down_s,{header}\n {down_s} ,{row}").entries
    == [Entry { lifter: average, down_s }]
}
