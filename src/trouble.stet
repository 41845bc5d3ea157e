// What's wrong with a reading, and how that's written (R9).

pub type Level = low | within | high

pub data Trouble {
  is_silent: Bool,
  ph: Level = :within,
  temperature: Level = :within,
  is_fault: Bool = false,
}

pub fn Trouble.text(self) -> Text {
  var words = List<Str>()
  if @is_silent { words.push("SILENT") }
  if @ph is :low { words.push("PH_LOW") }
  if @ph is :high { words.push("PH_HIGH") }
  if @temperature is :low { words.push("TEMP_LOW") }
  if @temperature is :high { words.push("TEMP_HIGH") }
  if @is_fault { words.push("FAULT") }
  if words.is_empty() { "GOOD" } else { words.join("+") }
}
