import ./performance { Event, Press }
import ./question { Question, Witness }
import ./range_coder { Chance, certain }
import ./role { Role }

// Answers questions as the encoder does, and adds up what the answers would cost.
pub data Meter {
  event: Event = :press(Press { time: 0, key: 0, strength: 0, release: 0 }),
  role: Role = :extra,
  bits: F64 = 0.0,
  questions: Int = 0,
}

// One whose press is held for `value`, so that any number can be asked about as `:hold`.
pub fn holding(value: Int) -> Meter {
  Meter { event: :press(Press { time: 0, key: 0, strength: 0, release: value }) }
}

pub Meter is Witness {
  fn ask(edit self, asked: Question, chance: Chance) -> Bool {
    answer = asked.answer(@event, @role)
    @bits -= (F64(if answer { chance } else { certain - chance }) / F64(certain)).log2()
    @questions += 1
    answer
  }
}
