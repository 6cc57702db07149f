// The hours of village time in which a knock can use an attempt.

// These leave at least an hour of the morning and of the evening.
pub type StartHour = Int
  where 0 <= it <= 11, "Calling hours must start by 11 AM and end at 6 PM or later."

pub type EndHour = Int
  where 18 <= it <= 24, "Calling hours must start by 11 AM and end at 6 PM or later."

// The start is included, and the end isn't.
pub data CallingHours { start: StartHour, end: EndHour }

pub const whole_day = CallingHours { start: 0, end: 24 }
pub const daytime = CallingHours { start: 9, end: 21 }

pub fn CallingHours.include(self, hour: Int) -> Bool { @start <= hour < @end }

pub fn CallingHours.label(self) -> Text { "{hour_label(@start)} to {hour_label(@end)}" }

pub table hour_label(hour: Int) -> Text {
  0 or 24 => "midnight"
  12      => "noon"
  1..=11  => "{hour} AM"
  else    => "{hour - 12} PM"
}

expect whole_day.label() == "midnight to midnight"
expect CallingHours { start: 11, end: 23 }.label() == "11 AM to 11 PM"
