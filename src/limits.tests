fn exceeds(limit: Str, before: Str, after: Str, basis: Basis = :whole) -> Bool {
  allowed = Limit.read(limit) else panic("\"{limit}\" isn't a limit")
  top = "slice: 1 s\nuA"
  allowed.is_exceeded(chart.read("{top}{before}"), chart.read("{top}{after}"), basis)
}

test "a limit is a number, with or without a percent sign" {
  expect Limit.read(each("0", "20", "0.5", "007.50") + each("", "%")) is not none
  wrong = each("", "-1", "-0", "+1", ".5", "5.", "1.2.3", "1e3", "1,5", " 5", "5 ", "5uC", "5%%")
  expect Limit.read(wrong + each("", "%")) is none
}

test "a rise of exactly the limit passes" {
  expect not exceeds(each("2", "2.000", "25%"), "|8|", "|10|")
  expect exceeds(each("1.{"9".repeat(6000)}", "24.{"9".repeat(60)}%"), "|8|", "|10|")
}

test "a limit is in the report's unit, and isn't compared with a rounded figure" {
  thirds = "0.{"3".repeat(60)}"
  expect exceeds(each("0.333", thirds), "|1|", "|1|1|2|", :per_time)
  expect not exceeds("{thirds}4", "|1|", "|1|1|2|", :per_time)
  expect exceeds("2.9", "|1|", "|1|1|2|")
}

test "a total that doesn't rise always passes" {
  expect not exceeds(each("0", "0%"), "|8|", each("|8|", "|0|"))
  expect not exceeds("0%", "|0|", "|0|")
}

test "any rise from zero is over a limit in percent" {
  huge = "9".repeat(60)
  expect exceeds("{huge}%", "|0|", "|0.001|") and not exceeds(huge, "|0|", "|0.001|")
}
