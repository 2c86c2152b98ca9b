fn report(location: Str, change: Change, roots: [Text] = ["app"]) -> Report {
  Report(location, change, Backslashes.of(roots))
}

test "an ordinary location has one reading" {
  expect report("./app//page", :appeared).all_readings() == ["app/page"]
}

test "the top of a location is read in other ways too" {
  expect report("/srv/a", :unknown).top_readings == ["//srv/a"]
  expect report(each("..", "/"), :unknown).top_readings == ["."]
}

test "it's read with slashes if it has a backslash, or a root does" {
  expect report(`app\page`, :unknown).slashed_readings == ["app/page"]
  expect report("s/a/page", :unknown, [`s\a`]).slashed_readings == ["s/a/page"]
  expect report("app/page", :unknown, [`./\app`]).slashed_readings
    == ["app/page", "/app/page", "//app/page"]
}

test "it may reach a candidate that it's only inside as it's written" {
  expect report(`app/page/\`, :appeared).may_also_reach("app/page")
  expect not report(`app/page/a\b`, :appeared).may_also_reach("app/page")
}

test "it contradicts only an opposite answer at its own place" {
  (change, exists) = (each(Change.all), each(false, true))
  expect report("app/page", change).contradicts("app/page", exists)
    == ((change, exists) is (:appeared, false) | (:vanished, true))
  expect not report(each("app", "app/page/x"), change).contradicts("app/page", exists)
}
