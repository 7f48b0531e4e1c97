// How an exception is described, wherever it comes up.
import ../../src/exceptions { Stage }

pub table stage_label(stage: Stage) -> Str {
  :in_force  => "In force"
  :expired   => "Expired"
  :withdrawn => "Withdrawn"
  :replaced  => "Replaced"
}
