import ./reading { Finding }
import ./trunks { Thousandths, Trunk, survey_of_rows }

fn findings_of(survey: Survey) -> List<(Bearing, Finding)> {
  survey.readings.map(reading => (reading.bearing, reading.finding))
}

test "a trunk is turned to the same readings, wherever its angles start" (
  trunk: Trunk,
  start: Thousandths,
) {
  one = from_own_start(trunk.survey())
  other = from_own_start(survey_of_rows(trunk.rows_from(start)))
  expect findings_of(one.survey) == findings_of(other.survey)
}

test "adding the start gives the file's angles back" (trunk: Trunk) {
  survey = trunk.survey()
  turned = from_own_start(survey)
  expect survey.readings
    == turned.survey.readings
      .map(reading => Reading { ..reading, bearing: (reading.bearing + turned.start) % 360 })
      .sorted_by(reading => reading.bearing)
}

// There are few letters, so that long parts often match.
type Letter = Int where 0 <= it <= 2
type Word = List<Letter> where 1 <= it.size <= 12

test "the least rotation is the first that comparing them all finds" (word: Word) {
  ring = word + if each(false, true) { word } else { [] }
  rotations = List.filled_by(ring.size, start => ring[start..] + ring[..start])
  expect least_rotation(ring) == rotations.find_min_by(rotation => rotation)
}
