// In a scene the phone's clock is always the server's, so a wrong one is tried here.
const minute = Moment.epoch() + 1000h

test "the true time is in the range, on a phone whose clock is wrong or whose screen is old" {
  (is_fast_by, screen_age) =
    each((0s, 0s), (0s, 14h), (20s, 0s), (24h, 0s), (24h, 14h), (-1m, 0s), (-24h, 0s))
  drawn_at = minute + each(0s, 59s) + screen_age
  pressed_at = drawn_at + each(0s, 14h)
  (earliest, latest) = true_time_range(minute, drawn_at + is_fast_by, pressed_at + is_fast_by)
  expect earliest <= pressed_at <= latest

  // Day would be empty for no good reason if the range were wider.
  if is_fast_by <= 0s and screen_age == 0s { expect latest - earliest <= 1m }
}
