// Why the range coder reads back what it stored. Both sides go through the same states, and any
// file that an encoder could still finish as gives every answer so far.
part of range_coder

// A file, and how far a coder has got in it.
pub spec type Tape { file: [u8], state: State }

pub spec fn tape_of(file: [u8]) -> Tape { Tape { file, state: state_of(Range {}, 0) } }

// The next answer that a file holds, and what's left of it.
pub spec fn Tape.answer(self, chance: Chance) -> (Bool, Tape) {
  opaque

  answer = says_yes(@file, @state, chance)
  (answer, Tape { file: @file, state: next_state(@state, chance, answer) })
}

// How far the encoder has got in `file`, or none if it can no longer go on to write that.
pub spec fn Encoder.tape(self, file: [u8]) -> Tape? {
  if can_become(@range, @output, file) { Tape { file, state: @state() } } else { none }
}

pub spec fn Decoder.tape(self, file: [u8]) -> Tape? {
  if file == @input { Tape { file, state: @state() } } else { none }
}

// A range, and how many bytes come before its window.
spec data State { low: Int, high: Int, position: Int }

spec fn state_of(range: Range, position: Int) -> State {
  State { low: range.low, high: range.high, position }
}

spec fn Encoder.state(self) -> State { state_of(@range, @output.size) }
spec fn Decoder.state(self) -> State { state_of(@range, @position) }

spec fn split_of(state: State, chance: Int) -> Int {
  state.low + (state.high - state.low) / certain * chance
}

spec fn next_state(state: State, chance: Int, answer: Bool) -> State {
  split = split_of(state, chance)
  settled(if answer { State { ..state, high: split } } else { State { ..state, low: split + 1 } })
}

// The state once every byte that both ends agree on has been passed.
spec fn settled(state: State) -> State {
  decreases 256 * top_place - (state.high - state.low)

  if not (0 <= state.low <= state.high) or state.low / top_place != state.high / top_place {
    return state
  }

  settled(State {
    low: state.low % top_place * 256,
    high: state.high % top_place * 256 + 255,
    position: state.position + 1,
  })
}

spec fn digit(file: [u8], at: Int) -> Int {
  if 0 <= at < file.size { file[at] } else { 0 }
}

spec fn window_at(file: [u8], at: Int) -> Int {
  digit(file, at) * (1 << 40)
    + digit(file, at + 1) * (1 << 32)
    + digit(file, at + 2) * (1 << 24)
    + digit(file, at + 3) * (1 << 16)
    + digit(file, at + 4) * (1 << 8)
    + digit(file, at + 5)
}

// Whether an encoder with this range and output could go on to write `file`.
spec fn can_become(range: Range, output: [u8], file: [u8]) -> Bool {
  range.low <= window_at(file, output.size) <= range.high
    and every at in 0..output.size { digit(file, at) == output[at] }
}

spec fn says_yes(file: [u8], state: State, chance: Int) -> Bool {
  window_at(file, state.position) <= split_of(state, chance)
}
