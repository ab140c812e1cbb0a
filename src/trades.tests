fn dates_of(rush: Rush) -> Text {
  "{calendar.short_date(rush.first)} to {calendar.short_date(rush.last)}"
}

test dates_of {
  :weddings    => "26 Apr to 30 May"
  :shearing    => "24 May to 30 Jun"
  :harvest     => "15 Jul to 12 Sep"
  :fair        => "20 Sep to 24 Oct"
  :boots       => "11 Oct to 21 Nov"
  :pig_killing => "8 Nov to 24 Dec"
  :felling     => "1 Jan to 19 Feb"
}

test "work stops on Sundays, and outdoors in the rain" (trade: Trade, seed: u32) {
  var rng = random.new(seed)
  rain = draw_rain(edit rng)
  work = draw_work(trade, rain, edit rng)
  for day, count in work.tasks {
    is_outdoors = trade is :reaper | :shepherd | :woodman
    expect (count == 0) == (day % 7 == 6 or (rain[day] and is_outdoors))
  }
}

test "every trade works harder in its rush" (trade: Trade, seed: u32) {
  var rng = random.new(seed)
  work = draw_work(trade, List.filled(days_in_year, false), edit rng)
  expect trade.busy >= 2 * trade.usual
  for day, count in work.tasks {
    average = if trade.rush.first <= day <= trade.rush.last { trade.busy } else { trade.usual }
    expect day % 7 == 6 or average <= 2 * Int(count) <= 3 * Int(average)
  }
}
