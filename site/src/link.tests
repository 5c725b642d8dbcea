import ./model/known_plans { all_squeezed, jam_at_orchard, quick_timing, retimed, worst_day }

test "a link reads back as it was written" (link: Link) { expect parse(write(link)) == link }

test "a link that's cut short or out of range is refused" {
  expect parse("25-60-15-0-19-24-17-52-15-16") is not none
  expect parse("") is none
  expect parse("25-60-15-0-19-24-17-52-15") is none
  expect parse("0-60-15-0-19-24-17-52-15-16") is none
  expect parse("25-20-15-0-19-24-17-52-15-16") is none
  expect parse("25-60-15-0-2-24-17-52-15-16") is none
}

const whole_day = "30_80-15-0-19-8-17-39-15-48-840-450_60-15-0-7-24-10-52-15-16-100-400"
  + "_85-15-0-19-8-17-39-16-48-500-1000_evening"

test "a link has each period's timing and counts, and the period shown" {
  link = parse(whole_day) else panic("it was refused")
  expect link.speed == 30 and link.period == :evening
  expect link.day.setups.map(it => [Int(it.plan.cycle), it.counts.eastbound, it.counts.westbound])
    == [[80, 840, 450], [60, 100, 400], [85, 500, 1000]]
}

test "a link with one bad count, or an unknown period, is refused whole" {
  for count in ["-840-", "-450_", "-100-", "-400_", "-500-", "-1000_"] {
    for bad in ["99", "1001", "450.5", "many", ""] {
      expect parse(whole_day.replace(count, "-{bad}{count[count.size - 1..]}")) is none
    }
  }

  expect parse(whole_day.replace("evening", "night")) is none
}

test "a whole day's link is refused wherever it's cut short" {
  for size in 0..whole_day.size { expect parse(whole_day[..size]) is none }
}

const with_hands = "25_80-7-0-7-8-7-39-7-48-16-27-22-14-720-450"
  + "_60-15-0-19-24-17-52-15-16-6-13-10-5-400-400_85-15-0-12-8-17-39-9-48-6-20-10-11-500-780_midday"

fn hands_in(text: Str) -> List<List<Int>> {
  link = parse(text) else panic("it was refused")
  link.day.setups.map(setup => Signal.all.map(signal => setup.plan.timing(signal).hand))
}

test "a link has each period's hands, beside the walks that they leave" {
  expect hands_in(with_hands) == [[16, 27, 22, 14], [6, 13, 10, 5], [6, 20, 10, 11]]
  link = parse(with_hands) else panic("it was refused")
  expect Signal.all.map(signal => link.day.setup(:evening).plan.timing(signal).walk)
    == [15, 12, 17, 9]
  expect write(link) == with_hands
}

test "both older kinds of link open with today's hands" {
  for older in [whole_day, "25-80-15-0-19-8-17-39-15-48"] {
    expect hands_in(older).all(hands => hands == [6, 13, 10, 5])
  }
}

test "the oldest kind of link has its timing all day, on the opening counts" {
  for (oldest, plan, speed) in [
    ("25-60-15-0-19-24-17-52-15-16", quick_timing, 25),
    ("40-80-15-0-19-8-17-39-15-48", retimed, 40),
    ("15-120-7-0-120-0-7-0-7-0", jam_at_orchard, 15),
    ("25-50-60-70-60-80-60-90-60-110", all_squeezed, 25),
  ] {
    expect parse(oldest) == Link { day: Day(plan), speed, period: :morning }
  }
}

test "a link with no hands can have the longest walks and the largest counts" {
  jammed = "120-120-0-120-0-120-0-120-0-1000-1000"
  expect parse("25_{jammed}_{jammed}_{jammed}_morning")
    == Link { day: worst_day, speed: 25, period: :morning }
}

test "a walk and what its hand has gained can add up to the longest cycle, and no more" {
  expect parse(with_hands.replace("-12-8-", "-113-8-")) is not none
  expect parse(with_hands.replace("-12-8-", "-114-8-")) is none
}

test "a link is refused whole if a hand is shorter than today's, unreadable or missing" {
  for bad in ["12", "0", "127", "9223372036854775807", "20.5", "long", ""] {
    expect parse(with_hands.replace("-20-", "-{bad}-")) is none
  }

  expect parse(with_hands.replace("-12-8-", "-6-8-")) is none
  expect parse(with_hands.replace("-6-13-10-5-", "-")) is none
  expect parse(with_hands.replace("-16-27-22-14-", "-")) is none
  for size in 0..with_hands.size { expect parse(with_hands[..size]) is none }
}

test "a link of any kind is refused if it has a number too many" {
  expect parse("25-60-15-0-19-24-17-52-15-16-720") is none
  for text in [whole_day, with_hands] { expect parse(text.replace("-400_", "-400-400_")) is none }
}
