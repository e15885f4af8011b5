// A binary range coder. It stores answers to yes-or-no questions, and the likelier an answer was
// said to be, the fewer bits it takes.
//
// Read the output as one long number. Each answer narrows the range that the number lies in, and a
// byte is written once both ends of the range agree on it, so there's never a carry.

part range_coder_proof

// A chance is out of this many. No answer is impossible, so any answer can be stored.
pub const certain = 1 << 16

pub type Chance = Int where 0 < it < certain

// The coder looks at the next six bytes of the number, and this is the place value of the first.
const window_size = 6
const top_place = 1 << 40

type Window = Int where 0 <= it < 256 * top_place

// Both ends are included.
type Range { low: Window = 0, high: Window = 256 * top_place - 1 } where low <= high

// The greatest number that means yes.
fn Range.split(self, chance: Chance) -> Int { @low + (@high - @low) / certain * chance }

fn Range.narrowed(self, chance: Chance, answer: Bool) -> Range {
  split = @split(chance)
  if answer { Range { low: @low, high: split } } else { Range { low: split + 1, high: @high } }
}

fn Range.has_settled_byte(self) -> Bool { @low / top_place == @high / top_place }

fn Range.shifted(self) -> Range { Range { low: shift_in(@low, 0), high: shift_in(@high, 255) } }

fn shift_in(window: Window, byte: u8) -> Window { window % top_place * 256 + byte }

pub type Encoder { range: Range, output: List<u8> }
  claim not @range.has_settled_byte()

pub fn Encoder.new() -> Encoder { Encoder { range: Range {}, output: [] } }

// Stores an answer, where `chance` was the chance of a yes.
pub fn Encoder.put(edit self, chance: Chance, answer: Bool) {
  claim @state() == next_state((old self).state(), chance, answer)
  claim every file: [u8] {
    if can_become(@range, @output, file) {
      can_become(old @range, old @output, file)
        and says_yes(file, (old self).state(), chance) == answer
    }
  }

  @range = @range.narrowed(chance, answer)
  while @range.has_settled_byte() {
    decreases 256 * top_place - (@range.high - @range.low)
    invariant settled(state_of(@range, @output.size))
      == next_state((old self).state(), chance, answer)

    @output.push(u8(@range.low / top_place))
    @range = @range.shifted()
  }
}

// The two ends differ in their first byte, so one more byte is enough to land between them.
pub fn Encoder.finish(take self) -> List<u8> {
  claim can_become(old @range, old @output, result)
  claim (old self).tape(result) is not none

  @output.push(u8(@range.high / top_place))
  take @output
}

pub type Decoder { range: Range, input: [u8], position: Int, window: Window }
  claim @window == window_at(@input, @position)
  claim not @range.has_settled_byte()

pub fn Decoder.new(input: [u8]) -> Decoder {
  var window: Window = 0
  for at in 0..window_size { window = shift_in(window, byte_at(input, at)) }
  Decoder { range: Range {}, input, position: 0, window }
}

// Returns the next answer, given the same chance that it was stored with.
pub fn Decoder.get(edit self, chance: Chance) -> Bool {
  claim result == says_yes(@input, (old self).state(), chance) and @input == old @input
  claim @state() == next_state((old self).state(), chance, result)

  answer = @window <= @range.split(chance)
  @range = @range.narrowed(chance, answer)
  while @range.has_settled_byte() {
    decreases 256 * top_place - (@range.high - @range.low)
    invariant settled(state_of(@range, @position)) == next_state((old self).state(), chance, answer)

    @window = shift_in(@window, byte_at(@input, @position + window_size))
    @position += 1
    @range = @range.shifted()
  }

  answer
}

// The number goes on in zeros after its last byte.
fn byte_at(input: [u8], at: Int) -> u8 { input.get(at) else 0 }
