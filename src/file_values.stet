// How a day file spells names, times and lengths of time.
import time
import ./day { Minute, Minutes, clock_text }

// It's printed in the report, so it can't be allowed to forge a line there.
pub type Label = Text where is_label(it), "must be one line of text, and not blank"

fn is_label(text: Str) -> Bool {
  not text.is_blank() and text.char_list().all(c => c != '\n' and not c.is_unsafe_to_print())
}

pub data ClockTime { minute: Minute } where 0 <= minute < 24 * 60

pub ClockTime is Shown {
  fn text(self) -> Text { clock_text(@minute) }
}

pub ClockTime is FromText {
  misfit = "must be a time such as 09:30"

  fn read(text: Str) -> ClockTime? {
    (hours, some(minutes)) = text.cut(':') else return none
    if hours.size > 2 or minutes.size != 2 { return none }
    hour = try hours.parse_digits(10)
    minute = try minutes.parse_digits(10)
    if hour < 24 and minute < 60 { ClockTime { minute: hour * 60 + minute } } else { none }
  }
}

pub data Length { minutes: Minutes }

pub Length is Shown {
  fn text(self) -> Text { "{@minutes}m" }
}

pub Length is FromText {
  misfit = "must be whole minutes from 1m to 10y, such as 20m or 1h30m"

  fn read(text: Str) -> Length? {
    micros = (try time.parse_duration(text)).micros()
    if micros % 1m.micros() != 0 { return none }
    Length { minutes: try Minutes.of(micros / 1m.micros()) }
  }
}

test "a time is hours and minutes within one day" {
  expect ClockTime.read("9:05") == ClockTime { minute: 545 }
  expect ClockTime.read("23:59") == ClockTime { minute: 1439 }
  expect ClockTime.read(each("24:00", "09:60", "9:5", "0905", "-1:00", ":00", "")) is none
}

test "a length is a positive number of whole minutes" {
  expect Length.read("1h30m") == Length { minutes: 90 }
  expect Length.read(each("0m", "-5m", "90s", "5", "11y")) is none
}
