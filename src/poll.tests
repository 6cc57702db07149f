fn poll_with(reserves: List<Text>) -> Poll {
  settings = Settings { name: "Ferry poll", zone: "UTC", required_attempts: 3 }
  Poll { settings, sample: ["a", "b", "c"], reserves }
}

test "reserves open in order, replace each other too, and then run out" {
  var ferry = poll_with(["x", "y"])
  expect ferry.houses_in_play() == ["a", "b", "c"]
  ferry.give_up("c")
  expect ferry.is_in_play("x") and not ferry.is_in_play("y")
  ferry.give_up("x")
  ferry.give_up("a")
  expect ferry.houses_in_play() == ["a", "b", "c", "x", "y"]
  expect ferry.reserve_for("c") == "x" and ferry.reserve_for("x") == "y"
  expect ferry.reserve_for(each("a", "b")) is none
  expect ferry.opened_for("y") == "x" and ferry.opened_for("c") is none
}

test "a reserve that's added late goes to the first house that went without" {
  var ferry = poll_with([])
  ferry.give_up("b")
  ferry.give_up("a")
  ferry.reserves.push("x")
  expect ferry.reserve_for("b") == "x" and ferry.reserve_for("a") is none
}

// A poll that was saved before there were calling hours is read with this default.
expect poll_with([]).settings.hours == CallingHours { start: 0, end: 24 }
