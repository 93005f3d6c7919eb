import ./logbook { with_days }

test "a logbook that's cut short, added to or changed in any byte is damaged" {
  good = encode(with_days(3))
  expect decode(good) == with_days(3) and decode(good + [0]) is none
  for at in 0..good.size {
    var changed = copy good
    changed[at] ^= 1
    expect decode(good[..at]) is none and decode(changed) is none
  }
}
