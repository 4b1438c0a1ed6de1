// Writes the program's whole numbers in the units that people read.

// 125 is "12.5".
pub fn tenths(count: Int) -> Text {
  require count >= 0

  "{count / 10}.{count % 10}"
}

// 125 is "12.5 s", and 120 is "12 s".
pub fn seconds(time: Int) -> Text { "{tenths(time).trim_suffix(".0")} s" }

pub fn percent(thousandths: Int) -> Text { "{tenths(thousandths)}%" }

// This rounds up, so that an overloaded phase never shows as 1.00.
pub fn load(thousandths: Int) -> Text {
  hundredths = thousandths.ceil_div(10)
  "{hundredths / 100}.{(hundredths % 100).zero_pad(2)}"
}

expect [seconds(5), seconds(1000), percent(357)] == ["0.5 s", "100 s", "35.7%"]
expect [load(50), load(1000), load(1001)] == ["0.05", "1.00", "1.01"]
