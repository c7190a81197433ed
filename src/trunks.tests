// Trunks for the other tests to use.
import ./reading { parse_all }
import ./survey { Survey }

pub fn survey_of(text: Str) -> Survey { Survey.of(parse_all(text)) }

// A file with a line every `step` degrees. `finding` gives what follows each angle.
pub fn every_step(step: Int, finding: fn(Int) -> Text) -> Text {
  var text = ""
  for index in 0..360 / step { text.add("{index * step} {finding(index * step)}\n") }
  text
}
