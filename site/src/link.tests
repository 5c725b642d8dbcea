test "a link reads back as it was written" (plan: Plan, speed: SlowSpeed) {
  expect parse(write(plan, speed)) == (plan, speed)
}

test "a link that's cut short or out of range is refused" {
  expect parse("25-60-15-0-19-24-17-52-15-16") is not none
  expect parse("") is none
  expect parse("25-60-15-0-19-24-17-52-15") is none
  expect parse("0-60-15-0-19-24-17-52-15-16") is none
  expect parse("25-20-15-0-19-24-17-52-15-16") is none
  expect parse("25-60-15-0-2-24-17-52-15-16") is none
}
