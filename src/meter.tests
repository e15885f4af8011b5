import ./performance { Press }
import ./question { Question }
import ./range_coder { Chance, certain }

// Answers questions as the encoder does, and adds up what the answers would cost.
pub data Meter { bits: F64 = 0.0 }

pub fn Meter.answer(edit self, press: Press, asked: Question, chance: Chance) -> Bool {
  answer = asked.answer(press, :extra)
  @bits -= (F64(if answer { chance } else { certain - chance }) / F64(certain)).log2()
  answer
}
