// The model is never shown a press. It works each one out by asking these questions, each with the
// chance of a yes. The encoder answers from the press and stores its answers, and the decoder
// answers from the file, so both run the same model on the same knowledge.
import ./align { Role }
import ./performance { Press }
import ./place

pub type Question =
  | is_extra
  | note_among(place.NoteSet)
  | note_at_least(Int)
  | key_is(Int)
  | key_at_least(Int)
  | time_at_least(Int)
  | strength_at_least(Int)
  | hold_at_least(Int)

pub fn Question.answer(self, press: Press, role: Role) -> Bool {
  match self {
    :is_extra => role is :extra
    :note_among(notes) => role is :note(note) and notes.contains(note)
    :note_at_least(least) => role is :note(note) and note >= least
    :key_is(key) => press.key == key
    :key_at_least(least) => press.key >= least
    :time_at_least(least) => press.time >= least
    :strength_at_least(least) => press.strength >= least
    :hold_at_least(least) => press.hold() >= least
  }
}
