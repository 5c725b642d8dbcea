test "a link reads back as it was written" (link: Link) { expect parse(write(link)) == link }

test "a link that's cut short or out of range is refused" {
  expect parse("25-60-15-0-19-24-17-52-15-16") is not none
  expect parse("") is none
  expect parse("25-60-15-0-19-24-17-52-15") is none
  expect parse("0-60-15-0-19-24-17-52-15-16") is none
  expect parse("25-20-15-0-19-24-17-52-15-16") is none
  expect parse("25-60-15-0-2-24-17-52-15-16") is none
}

const whole_day = "30_80-15-0-19-8-17-39-15-48-840-450_60-15-0-7-24-10-52-15-16-100-400"
  + "_85-15-0-19-8-17-39-16-48-500-1000_evening"

test "a link has each period's timing and counts, and the period shown" {
  link = parse(whole_day) else panic("it was refused")
  expect link.speed == 30 and link.period == :evening
  expect link.day.setups.map(it => [Int(it.plan.cycle), it.counts.eastbound, it.counts.westbound])
    == [[80, 840, 450], [60, 100, 400], [85, 500, 1000]]
}

test "a link with one bad count, or an unknown period, is refused whole" {
  for count in ["-840-", "-450_", "-100-", "-400_", "-500-", "-1000_"] {
    for bad in ["99", "1001", "450.5", "many", ""] {
      expect parse(whole_day.replace(count, "-{bad}{count[count.size - 1..]}")) is none
    }
  }

  expect parse(whole_day.replace("evening", "night")) is none
}

test "a whole day's link is refused wherever it's cut short" {
  for size in 0..whole_day.size { expect parse(whole_day[..size]) is none }
}
