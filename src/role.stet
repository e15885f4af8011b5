// All that the aligner tells the model of a press, so that neither has to import the other.
import ./score { Score }

// What a press is stored as. A matched note may have been played on the wrong key.
pub type Role = note(Size) | extra

pub spec fn Role.is_in(self, score: Score) -> Bool {
  if self is :note(note) { note < score.notes.size } else { true }
}
