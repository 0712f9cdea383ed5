// Writes a time as minutes and seconds.
pub fn format(seconds: Int) -> Text { "{seconds / 60}:{(seconds % 60).zero_pad(2)}" }

expect format(7) == "0:07" and format(754) == "12:34"
