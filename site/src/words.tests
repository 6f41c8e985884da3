expect meters(0) == "0.00 m"
expect meters(1005) == "10.05 m"

test "the prompt is about the count that's coming" {
  expect prompt(:building, 10) == "Next: silence"
  expect prompt(:building, 11) == "Next: four drums!"
  expect prompt(:building, 19) == "Next: three drums!"
  expect prompt(:building, 58) == "Next: silence"
  expect prompt(:building, 59) == "Hush. Next, all five."
}
