// When to return to a house where nobody was available.
import time
import ../share/terms { DayPart }

// Without a rest, knocks just before and after noon would count as two times of day.
const rest = 2h

// An unanswered visit that counts toward giving a house up.
pub data Attempt { at: Moment, part: DayPart }

pub table part_of_day(hour: time.Hour) -> DayPart {
  0..=11  => :morning
  12..=16 => :afternoon
  else    => :evening
}

// The next attempt differs from the last, and from the others in its round of three.
pub spec fn is_left_to_try(made: [Attempt], part: DayPart) -> Bool {
  every i in 0..made.size {
    if i == made.size - 1 or i / 3 == made.size / 3 { made[i].part != part }
  }
}

// Attempts go in rounds, each of which has every time of day once.
pub fn parts_to_try(made: [Attempt]) -> List<DayPart> {
  claim every part: DayPart { result.has(part) == is_left_to_try(made, part) }

  // That would hold even if `is_left_to_try` ruled out every time of day. A house could then never
  // use up its attempts, and the advice would have no time to name.
  claim not result.is_empty()

  last = made.last() else return DayPart.all.list()
  this_round = made[made.size - made.size % 3..]
  DayPart.all.filter(part => part != last.part and this_round.all(it => it.part != part))
}

pub fn rests_until(made: [Attempt]) -> Moment? { made.last().map(latest => latest.at + rest) }

// This is for a time within the calling hours, which only a poll can tell.
pub fn is_due(made: [Attempt], at: Moment, part: DayPart) -> Bool {
  // Knocking again and again can't hurry a house out of the sample, and nothing else about its
  // attempts keeps it from being due.
  spec has_rested = if made.last() is some(latest) { at >= latest.at + 2h }
  claim result == (has_rested and is_left_to_try(made, part))

  parts_to_try(made).has(part) and at >= (rests_until(made) else at)
}

// However the knocks fall, each round tries every time of day. So someone who's only home in the
// evenings gets one chance in three attempts, and two in six.
pub proof fn no_time_of_day_is_neglected(made: [Attempt], part: DayPart) {
  require every i in 0..made.size { is_due(made[..i], made[i].at, made[i].part) }

  claim every round in 0..made.size / 3 {
    made[3 * round].part == part
      or made[3 * round + 1].part == part
      or made[3 * round + 2].part == part
  }
}
