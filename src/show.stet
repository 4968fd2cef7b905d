// Writes numbers and tables as the report shows them.
import unicode
import ./recording { kilometre, metre }

// What a cell shows when there's nothing to say.
pub const blank = "-"

// Rounds to the nearest second, as in 1:02:03 or 2:03.
pub fn clock(duration: Duration) -> Text {
  seconds = (duration.ms() + 500) / 1000
  minutes = seconds / 60
  lead = if minutes < 60 { "{minutes}" } else { "{minutes / 60}:{(minutes % 60).zero_pad(2)}" }
  "{lead}:{(seconds % 60).zero_pad(2)}"
}

test clock {
  499ms   => "0:00"
  123s    => "2:03"
  3599.5s => "1:00:00"
}

// Rounds up to a tenth of a second, as a timekeeper does.
pub fn race_time(duration: Duration) -> Text {
  tenths = duration.ms().ceil_div(100)
  "{clock(1s * (tenths / 10))}.{tenths % 10}"
}

test race_time {
  14.2s    => "0:14.2"
  59_901ms => "1:00.0"
}

pub fn metres(distance: Int) -> Text { (F64(distance) / F64(metre)).to_fixed(1) + " m" }
pub fn kilometres(distance: Int) -> Text { (F64(distance) / F64(kilometre)).to_fixed(1) }

// In km/h.
pub fn speed(distance: Int, time: Duration) -> Text {
  (F64(distance) * 3.6 / F64(time.ms())).to_fixed(1)
}

pub fn change(percent: F64, places: Int) -> Text {
  digits = percent.abs().to_fixed(places)
  sign = if digits.to_float() == 0.0 { "" } else if percent < 0.0 { "-" } else { "+" }
  "{sign}{digits}%"
}

test change {
  31.0, 0  => "+31%"
  -2.46, 1 => "-2.5%"
  -0.01, 1 => "0.0%"
}

pub fn count(number: Int?) -> Text { number?.with_commas() else blank }

// A + says that there were more pushes than were counted.
pub fn pushes(counted: Int, lacks_some: Bool) -> Text {
  counted.with_commas() + if lacks_some { "+" } else { "" }
}

pub data Column { title: Text, align: unicode.Align }

pub fn left(title: Str) -> Column { Column { title, align: :left } }
pub fn right(title: Str) -> Column { Column { title, align: :right } }

pub fn grid(columns: [Column], rows: [List<Text>]) -> Text {
  var lines: List<List<Text>> = [columns.map(column => column.title)]
  lines.extend(rows)
  unicode.format_table(lines, columns.map(column => column.align))
}

// A grid replaces control characters, and leaves out some invisible ones.
pub fn as_cell(text: Str) -> Text { grid([left(text)], []).trim_suffix("\n") }
