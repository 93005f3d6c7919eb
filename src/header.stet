// The top row of each screen: where she is, the time, the daylight that's left and her books.
import ./expedition { Expedition, day_length, sunrise }
import ./range { book_count }
import ./stage { Stage }

const bar_columns = 11
const low_light_minutes = 90

pub fn draw(edit on: Stage, day: Expedition, title: Str) {
  on.write(1, 0, title, :text, bold: true)

  lit = (day.daylight * bar_columns).ceil_div(day_length)
  ink: stage.Ink = if day.daylight <= low_light_minutes { :bad } else { :gold }
  on.write(38, 0, clock(day.daylight), :text)
  on.write(44, 0, "─".repeat(bar_columns), :faint)
  on.write(44, 0, "━".repeat(lit), ink)
  on.write(56, 0, "{duration(day.daylight)} left", ink)
  on.write(70, 0, "books {day.books_found.size}/{book_count}", :text)
}

// The time of day when this much daylight is left.
pub fn clock(daylight: Int) -> Text { clock_time(sunrise + day_length - daylight) }

fn clock_time(minutes: Int) -> Text { "{(minutes / 60).zero_pad(2)}:{(minutes % 60).zero_pad(2)}" }

pub fn duration(minutes: Int) -> Text { "{minutes / 60}h {(minutes % 60).zero_pad(2)}m" }

expect clock_time(8 * 60 + 5) == "08:05"
expect duration(659) == "10h 59m"
