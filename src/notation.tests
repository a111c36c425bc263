fn meaning(word: Str) -> Int? { (try read_clock_time(word)).0 }

test meaning {
  "045/08:55"    => 65335
  "45/08:55"     => 65335
  "0/00:00"      => 0
  "00/00:01"     => 1
  "999/23:59"    => 1439999
  ""             => none
  "/08:55"       => none
  "0045/08:55"   => none
  "1000/00:00"   => none
  "045/24:00"    => none
  "045/08:60"    => none
  "045/8:55"     => none
  "045/08:5"     => none
  "45/008:55"    => none
  "45/08:055"    => none
  "045/08:55:00" => none
  "045/08.55"    => none
  "045-08:55"    => none
  "045:08/55"    => none
  "-45/08:55"    => none
  "+45/08:55"    => none
  "45/-8:55"     => none
  "45/08:+5"     => none
  "4a/08:55"     => none
  "45/0a:55"     => none
  "45/08:5a"     => none
}

fn written(notation: Notation, time: Int) -> Text { notation.text(time) }

test written {
  :plain, 65335             => "65335"
  :unpadded_day, 535        => "0/08:55"
  :unpadded_day, 144000     => "100/00:00"
  :two_digit_day, 535       => "00/08:55"
  :three_digit_day, 65335   => "045/08:55"
  :three_digit_day, 0       => "000/00:00"
  :three_digit_day, 1439999 => "999/23:59"
  :three_digit_day, -1      => "-1"
  :three_digit_day, 1440000 => "1440000"
}

fn expect_to_read_back(day: Int, hour: Int, minute: Int) {
  for width in 1..=3 {
    word = "{day.zero_pad(width)}/{hour.zero_pad(2)}:{minute.zero_pad(2)}"
    (time, notation) = read_clock_time(word) else panic("{word} is a clock time")
    expect time == day * 1440 + hour * 60 + minute and notation.text(time) == word
  }
}

test "every day and every minute is read, and written back as it was" {
  for day in 0..1000 { expect_to_read_back(day, 23, 59) }
  for hour in 0..24 {
    for minute in 0..60 { expect_to_read_back(7, hour, minute) }
  }
}
