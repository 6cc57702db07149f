// The part of the visit form that asks when a visit was made, if that wasn't just now.
import time
import ../../src/village_time { VillageTime }
import ./layout { Field }
import ./village_day { ClockReading }

pub data TimeQuestion {
  is_asked: Bool = false,
  offered_day: time.Date? = none,  // Day shows this until she types in it.
  reading: ClockReading? = none,
}

pub fn TimeQuestion.day_at(self, at: Moment) -> time.Date? { @reading?.day_at(at) }

// Once the box is ticked, only she changes the day.
pub fn TimeQuestion.ask(edit self, day: time.Date?) {
  if not @is_asked { @offered_day = day }
  @is_asked = true
}

pub view EarlierTimeFields(now: VillageTime, zone: Text, edit question: TimeQuestion) {
  task read_village_clock {
    restart on now, zone

    @question.reading = ClockReading { shown: now, zone, read_at: Clock.now() }
  }

  fn tick() {
    today = @question.day_at(Clock.now())
    @question.ask(today)
  }

  <label>
    <input
      type="checkbox"
      checked={@question.is_asked}
      on.change={if checked { tick() } else { @question.is_asked = false }}
    />
    "I made this visit earlier"
  </label>

  // These are hidden and not removed, so that what she has typed is still there if the box is
  // ticked again. A field that's read has to fit even if it's hidden, so only read them when asked.
  <div class="pair" hidden={not @question.is_asked}>
    <Field label="Day" name="day" type="date" value={@question.offered_day}/>
    <Field label="Village time" name="time_of_day" type="time"/>
  </div>
}
