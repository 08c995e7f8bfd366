test "an unfinished job is shown once it has waited as long as the worst finished one" {
  outcome = Outcome { released: 2, finished: 1, worst_response: 5 }
  expect worst_response(Outcome { ..outcome, unfinished_age: 4 }) == "5"
  expect worst_response(Outcome { ..outcome, unfinished_age: 5 }) == ">5"
  expect worst_response(Outcome { ..outcome, unfinished_age: 9, missed: 1 }) == "(1 missed) >9"
}
