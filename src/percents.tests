fn rounded<Percent: Decimal>(shares: [Int]) -> List<Percent> {
  var ppm = Map<Text, Int>()
  for at, share in shares { ppm["em{at}"] = share }
  from_ppm<Percent>(ppm).values()
}

fn texts<Percent: Decimal>(shares: [Int]) -> Text {
  rounded<Percent>(shares).map(percent => percent.text()).join(" ")
}

test "each is the nearest, if those sum to 100" {
  shares = [215_297, 284_682, 500_021, 0]
  expect texts<Whole>(shares) == "22 28 50 0"
  expect texts<Tenths>(shares) == "21.5 28.5 50.0 0.0"
  expect texts<Hundredths>(shares) == "21.53 28.47 50.00 0.00"
}

test "they sum to 100 where the nearest wouldn't" {
  thirds = [333_333, 333_334, 333_333]
  expect texts<Whole>(thirds) == "33 34 33"
  expect texts<Tenths>(thirds) == "33.3 33.4 33.3"
  expect texts<Hundredths>(thirds) == "33.33 33.34 33.33"

  // The nearest would be 21, 31 and 49.
  expect texts<Whole>([207_000, 306_000, 487_000]) == "21 30 49"
}

test "a tie goes to the earlier end member" {
  expect texts<Whole>([125_000, 875_000]) == "13 87"
  expect texts<Whole>([0, 875_000, 125_000]) == "0 88 12"
}

test "they sum to 100 even if each is below half a percent" {
  expect rounded<Whole>(List.filled(250, 4000))
    == List.filled_by(250, at => Whole(if at < 100 { 1 } else { 0 }))
}

test "the names keep their order" {
  ppm = Map.of_pairs<Text, Int>([("silt", 250_000), ("mud", 750_000)])
  percent = from_ppm<Whole>(ppm)
  expect percent.keys() == ["silt", "mud"] and percent.get("mud") == Whole(75)
}
