import ./fixtures { may }

// 2 May 2027 is a Sunday.
test "a visit is closed on its weekday and on its dates" {
  museum = Visit { name: "Museum", day: 2, closed_on: [:monday], closed_dates: [may(5)] }
  expect museum.outcome(may(1), may(3)) == :open(may(2))
  expect museum.outcome(may(2), may(4)) == :closed(may(3))
  expect museum.outcome(may(3), may(5)) == :open(may(4))
  expect museum.outcome(may(4), may(6)) == :closed(may(5))
}

test "a visit can be on the day of arriving or of leaving, but no later" {
  expect Visit { name: "Tower", day: 1 }.outcome(may(1), may(3)) == :open(may(1))
  expect Visit { name: "Tower", day: 3 }.outcome(may(1), may(3)) == :open(may(3))
  expect Visit { name: "Tower", day: 4 }.outcome(may(1), may(3)) == :left_already
}

expect [3, 4, 5, 6, 7, 8, 9].map(day => weekday_of(may(day)).short).join(" ")
  == "Mon Tue Wed Thu Fri Sat Sun"
