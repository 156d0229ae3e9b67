const sample = `{"diocese": "D", "year": 2027, "target": 1000.50,`
  + `"average": {"from": 2023, "to": 2025}, "caps": {"increase_percent": 7.5},`
  + `"bands": [{"above": 0, "percent": 5}, {"above": 90, "percent": 8}],`
  + `"exemptions": {"grants": {"percent": 100}}}`

fn complaint(right: Str, wrong: Str) -> Text {
  _ = parse(sample.replace(right, wrong)) catch e { return e.public_message() }
  "accepted"
}

test "a policy is read exactly" {
  policy = parse(sample)
  expect policy.target == 1000.50
  expect policy.minimum == 0
  expect policy.caps == Caps { increase_percent: 7.5 }
  expect policy.exemptions.get(:grants)?.percent == 100
}

test "a mistake in a policy is named" {
  expect complaint("increase_percent", "increase").ends_with("Did you mean increase_percent?")
  expect complaint("1000.50", "1000.505") == `"target": must have at most 2 digits after the point`
  expect complaint("1000.50", "-1") == `"target": must be 0 to 1000000000000`
  expect complaint("7.5", "101") == `"caps.increase_percent": must be 0 to 100`
  expect complaint("90", "0") == `"bands": must be in rising order`
  expect complaint("grants", "passed_on").ends_with("must be a category of income")
  expect complaint("2025", "2027").ends_with("have to end before the year that's assessed")
  expect complaint("2025", "2020") == `"average": can't end before it starts`
}

test "a minimum is an amount, like the target" {
  written = each("-1", "0.001", "1000000000000.01", "null", "true", `"some"`)
  about_target = complaint("1000.50", written)
  expect about_target.starts_with(`"target"`)
  expect complaint("1000.50", `1, "minimum": ` + written)
    == about_target.replace("target", "minimum")
}
