import ./radio { Radio, staffed }

test "guards go to the most demanding tower that they're fully qualified for" {
  var day = Radio(["A", "B surf", "C surf rocks"])
  expect day.sign_in("ann surf") == "ann walk B"
  expect day.sign_in("bo rocks") == "bo walk A"
  expect day.sign_in("cy surf") == "cy stand_by"
  expect day.sign_in("di rocks surf") == "di walk C"
}

test "an absence is filled by the least qualified spare who can do it" {
  var day = staffed(["A"], ["ann", "bo surf", "cy"])
  expect day.send(:absent("ann")) == "ann absent, cy walk A"
  expect day.send(:absent("cy")) == "bo walk A, cy absent"
}
