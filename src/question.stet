// The model is never shown a press. It works each one out by asking these questions, each with the
// chance of a yes. The encoder answers from the press and stores its answers, and the decoder
// answers from the file, so both run the same model on the same knowledge.
import ./align { Role }
import ./performance { Press, Time }
import ./place
import ./range_coder { Chance }

pub type Question = is_extra | note_among(place.NoteSet) | key_is(Int) | at_least(Quantity, Int)

// A number that a press has. An extra's note counts as -1.
pub type Quantity = note | key | delay_after(Time) | strength | hold

pub fn Quantity.value(self, press: Press, role: Role) -> Int {
  match self {
    :note => if role is :note(note) { note } else { -1 }
    :key => press.key
    :delay_after(time) => press.time - time
    :strength => press.strength
    :hold => press.hold()
  }
}

pub fn Question.answer(self, press: Press, role: Role) -> Bool {
  match self {
    :is_extra => role is :extra
    :note_among(notes) => role is :note(note) and notes.contains(note)
    :key_is(key) => press.key == key
    :at_least(quantity, least) => quantity.value(press, role) >= least
  }
}

// Whoever answers the model's questions.
pub trait Witness {
  ask(edit self, question: Question, chance: Chance) -> Bool
    claim @seen() == (old self).seen()
    claim if @seen() is some((press, role)) { result == question.answer(press, role) }

  // The press that it answers truly about, if it has one.
  spec seen(self) -> (Press, Role)? { none }
}

// Answers from a press, and stores the answers.
pub data Writer { encoder: range_coder.Encoder, press: Press, role: Role }

pub Writer is Witness {
  fn ask(edit self, question: Question, chance: Chance) -> Bool {
    answer = question.answer(@press, @role)
    @encoder.put(chance, answer)
    answer
  }

  spec fn seen(self) -> (Press, Role)? { (@press, @role) }
}

// Gives the answers that were stored.
pub data Reader { decoder: range_coder.Decoder }

pub Reader is Witness {
  fn ask(edit self, _question: Question, chance: Chance) -> Bool { @decoder.get(chance) }
}
