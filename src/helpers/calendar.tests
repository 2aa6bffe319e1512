// The time in a scene.
import time
import server/scenarios { checkpoint, wait }

// A scene starts on Monday 1 March, just after 09:00.
pub fn on_march(day: Int, clock: Str) -> Moment {
  time.parse("2027-03-{day.zero_pad(2)}T{clock}Z") else panic("that's a time")
}

pub fn wait_until(moment: Moment) { wait(moment - Moment.from_ms(checkpoint().at)) }
