// How full a day is, in words and as a bar.
import ../../share/hours { hours_number, hours_text }
import ../../src/calendar { DayLoad }

pub fn load_text(load: DayLoad) -> Text {
  if load.hours == 0 and load.booked == 0 { return "Off" }

  // A day that has passed may have had more hours than the usual week now gives it.
  if load.own_hours is none and load.booked > load.hours { return hours_text(load.booked) }
  "{hours_number(load.booked)}/{hours_text(load.hours)}"
}

pub view LoadBar(load: DayLoad) {
  <span class="load">
    <span class="load-text">{load_text(load)}</span>
    <span class="track" class.off={load.hours == 0} class.full={load.booked >= load.hours}>
      if load.hours > 0 {
        <span class="fill" style.width="{load.booked.units * 100 / load.hours.units}%"></span>
      }
    </span>
  </span>
}
