expect meters(0) == "0.00 m"
expect meters(1005) == "10.05 m"
expect [1, 24, 25, 120, 1440].map(counts) == ["0.1", "0.1", "0.2", "0.5", "6.0"]

test "the prompt is about the count that's coming" {
  expect prompt(:building, 3) == "Next: the two-drum and four-drum"
  expect prompt(:building, 8) == "Next: the three-drum"
  expect prompt(:building, 10) == "Next: silence"
  expect prompt(:building, 11) == "Next: the two-drum, three-drum, four-drum and six-drum!"
  expect prompt(:building, 19) == "Next: the two-drum, four-drum and five-drum!"
  expect prompt(:building, 58) == "Next: silence"
  expect prompt(:building, 59) == "Hush. Next, all five."
}
