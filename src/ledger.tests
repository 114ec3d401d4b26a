test "neighboring blocks with the same outcome share a record" {
  var ledger = Ledger()
  outcomes: List<Outcome> = [:written, :written, :lost(:no_answer), :written]
  for number, outcome in outcomes { ledger.settle(number, outcome) }

  expect ledger.records == [
    Record { first: 0, end: 2, outcome: :written },
    Record { first: 2, end: 3, outcome: :lost(:no_answer) },
    Record { first: 3, end: 4, outcome: :written },
  ]
}

test "the records spell out each outcome in order" (outcomes: List<Outcome>) {
  var ledger = Ledger(), spelled_out = List<Outcome>()
  for number, outcome in outcomes { ledger.settle(number, outcome) }
  for record in ledger.records {
    spelled_out.grow_by(record.end - record.first, record.outcome)
  }

  expect spelled_out == outcomes
}
