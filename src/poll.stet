// A poll, as it's saved.
import ../share/terms { Stage }

// A form shows the message that follows each `where`.
pub type PollName = Text
  where not it.is_blank() and it.char_count() <= 80, "Enter a name of up to 80 characters."

pub type AttemptCount = Int where 1 <= it <= 6, "Choose from 1 to 6 attempts."

// `zone` names the village's time zone, which decides the time of day of each visit.
pub data Settings { name: PollName, zone: Text, required_attempts: AttemptCount }

pub data Poll {
  settings: Settings,
  stage: Stage = :planning,
  team: List<Text> = [],      // the interviewers' ids
  sample: List<Text> = [],    // the sampled houses' ids
  reserves: List<Text> = [],  // the reserves' ids, in the order that they open
}
