// How duties are grouped, wherever they're listed.
import ../../src/state { Wording }

// Gives each area once, in the order that they were first used.
pub fn areas_of(duties: [Wording]) -> List<Text> {
  var areas = List<Text>()
  for duty in duties { areas.push_unique(duty.area) }
  areas
}
