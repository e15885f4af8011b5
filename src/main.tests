// These tests run the real main on a simulated machine.
import server/scenarios {
  CommandResult, becomes_true, check_all_or_nothing, check_concurrent, read_file, read_file_bytes,
  run_command, start_command, write_file,
}

const scale = "0 1 C4 1\n1 1 D4 1\n2 1 E4 1\n3 1 F4 1\n4 1 G4 1\n"

const played =
  "0 60 70 480\n500 62 72 990\n1010 64 75 1400\n1020 90 9 1030\n1500 66 71 1900\n2000 67 60 2900\n"

pub fn with_tool(scene: fn()) {
  scenarios.run(main, autostart: false, files: [("scale", scale), ("played", played)], () => {
    expect run_command("encode scale played -o coded") == CommandResult {}
    scene()
  })
}

fn failure(exit_code: Int, message: Str) -> CommandResult {
  CommandResult { exit_code, stderr: "rubato: {message}\n" }
}

test "decode prints what encode was given" with scenarios {
  with_tool(() => {
    expect run_command("decode scale coded") == CommandResult { stdout: played }
  })
}

test "no press is lost, however the lines end" with scenarios {
  text = "# c\n0 60 64 10\n5 61 64 20\n".replace("\n", each("\n", "\r\n", "\r"))
  with_tool(() => {
    expect run_command("encode scale - -o take", input: text) == CommandResult {}
    expect run_command("decode scale take") == CommandResult { stdout: "0 60 64 10\n5 61 64 20\n" }
  })
}

test "the largest numbers come back from untidy text, against a retyped score" with scenarios {
  most = "9223372036854775807"
  rough = "# take 3\r{most} 127 65535 {most}\r\n\n500\t66  70 900 # late\r500 soft 1\n"
    + "0 60 0 0\n500 0 1 {most}"
  stdout = "0 60 0 0\n500 66 70 900\n500 soft 1\n500 0 1 {most}\n{most} 127 65535 {most}\n"
  with_tool(() => {
    write_file("plain", "0 2 C4 1\n2 2 F#4 1\nrepeat 0 4\n")
    write_file("retyped", "# the same piece\r\nrepeat 0 4\r\n2  2 Gb4 1\r\n\r\n0\t2 60 1\r\n")
    write_file("rough", rough)
    expect run_command("encode plain rough -o take") == CommandResult {}
    expect run_command("encode plain rough -o ./plain") == failure(2, "--out names an input")
    expect run_command("decode retyped take") == CommandResult { stdout }
    expect run_command("decode plain rough") == failure(1, "this isn't a coded performance")
  })
}

test "the blocks before a damaged one are printed, and nothing after" with scenarios {
  lines = List.filled_by(100, i => "{100 * i} {60 + i % 8} 64 {100 * i + 90}\n")
  with_tool(() => {
    expect run_command("encode scale - -o long", input: lines.join("")) == CommandResult {}
    var coded = read_file_bytes("long") else panic("it was just saved")
    coded[coded.size - each(1, 8)] ^= 1
    write_file("long", coded)
    expect run_command("decode scale long") == CommandResult {
      ..failure(1, "the coded performance is damaged"),
      stdout: lines[..64].join(""),
    }
  })
}

test "align gives each press one note, or calls it an extra" with scenarios {
  with_tool(() => {
    expect run_command("align scale -", input: played).stdout == """
      0 60 70 480  # note 0 1 60 1
      500 62 72 990  # note 1 1 62 1
      1010 64 75 1400  # note 2 1 64 1
      1020 90 9 1030  # extra
      1500 66 71 1900  # wrong key for 3 1 65 1
      2000 67 60 2900  # note 4 1 67 1

      """
  })
}

test "a different score is refused, and nothing is printed" with scenarios {
  with_tool(() => {
    write_file("other", scale.replace("F4", "F#4"))
    expect run_command("decode other coded")
      == failure(1, "this was coded against a different score")
  })
}

test "presses are printed while the rest of the file is still to come" with scenarios {
  lines = List.filled_by(100, i => "{100 * i} {60 + i % 8} 64 {100 * i + 90}\n")
  with_tool(() => {
    expect run_command("encode scale - -o long", input: lines.join("")) == CommandResult {}
    coded = read_file_bytes("long") else panic("it was just saved")
    process = start_command("decode scale -")
    process.type_bytes(coded[..coded.size - 5])
    expect becomes_true(1s, () => process.stdout() == lines[..64].join(""))

    process.close_input()
    expect process.wait_for_exit(1s) == 1
    expect process.stderr() == "rubato: the coded performance is cut short\n"
  })
}

test "a mistake is reported, and leaves the files alone" with scenarios {
  with_tool(() => {
    write_file("bad", "\n1 2 3\n")
    expect run_command("encode bad played -o coded")
      == failure(1, "line 2 of the score: expected START LENGTH KEY VOICE")
    expect run_command("encode scale bad -o coded")
      == failure(1, "line 2 of the performance: expected TIME KEY STRENGTH RELEASE")
    expect run_command("encode scale played -o ./played") == failure(2, "--out names an input")
    expect run_command("encode scale played -o scale") == failure(2, "--out names an input")
    expect run_command("decode scale played") == failure(1, "this isn't a coded performance")
    expect run_command("decode scale x") == failure(2, "\"x\": no such file or folder")
    expect run_command("encode scale played").exit_code == 2
    expect read_file("played") == played and run_command("decode scale coded").stdout == played
  })
}

test "a good file outlasts a program that pipes in nothing" with scenarios {
  with_tool(() => {
    presses = "0 60 64 450\n500 62 66 950\n1000 64 70 1900\n"
    write_file("score", "0 1 C4 1\n1 1 D4 1\n2 2 E4 1\n")
    write_file("take", presses)
    expect run_command("encode score take -o take.rub") == CommandResult {}
    expect run_command("encode score - -o take.rub", input: "")
      == failure(1, "the performance has no presses")
    expect run_command("decode score take.rub") == CommandResult { stdout: presses }
  })
}

table SilentLine | content: Str {
  empty          | ""
  blank          | " \t"
  comment        | "# 0 60 64 450"
  form_feed      | "# take 2\u{c}0 60 64 450"  // which doesn't end the comment
}

test "text with no presses is refused by encode alone, and --out is left as it was" (
  lines: List<SilentLine>,
  is_piped: Bool,
  is_new_file: Bool,
) with scenarios {
  text = lines.map(line => "{line.content}\n").join("")
  source = if is_piped { "-" } else { "silence" }
  out = if is_new_file { "new" } else { "coded" }
  with_tool(() => {
    write_file("silence", text)
    before = read_file_bytes(out)
    expect run_command("encode scale {source} -o {out}", input: text)
      == failure(1, "the performance has no presses")
    expect read_file_bytes(out) == before
    expect run_command("align scale {source}", input: text) == CommandResult {}
  })
}

test "an empty score is allowed" with scenarios {
  with_tool(() => {
    write_file("blank", "")
    expect run_command("encode blank played -o take") == CommandResult {}
    expect run_command("decode blank take") == CommandResult { stdout: played }
  })
}

test "against a score with no notes, align calls every press an extra" with scenarios {
  stdout = "10 sustain 127  # pedal\n10 60 64 15  # extra\n20 62 64 30  # extra\n"
  with_tool(() => {
    write_file("blank", "# nothing is written yet\n")
    expect run_command("align blank -", input: "20 62 64 30\n10 sustain 127\n10 60 64 15\n")
      == CommandResult { stdout }
  })
}

test "a line's number counts the comments and blank lines before it" with scenarios {
  with_tool(() => {
    write_file("bad", "# a first ending at the repeat's end\n0 1 C4 1\n\nrepeat 0 4 4\n")
    expect run_command("align bad -", input: "0 60 64 400\n")
      == failure(1, "line 4 of the score: a first ending must begin inside its repeat")
  })
}

test "whatever fails, the coded file is the old one or the new one" with scenarios {
  with_tool(() => {
    write_file("short", "5 60 70 9\n")
    check_all_or_nothing("encode scale short -o coded", reads: ["decode scale coded"])
  })
}

table Concurrent | arguments: Str {
  replace        | "encode scale short -o coded"
  restore        | "encode scale played -o coded"
  play           | "decode scale coded"
}

test "two commands at once act as if one ran after the other" (
  first: Concurrent,
  second: Concurrent,
) with scenarios {
  with_tool(() => {
    write_file("short", "5 60 70 9\n")
    check_concurrent(first.arguments, second.arguments)
  })
}

test "a player that goes away ends the tool quietly" with scenarios {
  with_tool(() => {
    process = start_command("decode scale coded")
    process.close_output()
    expect process.wait_for_exit(1m) == 141 and process.stderr() == ""
  })
}

const tune = "0 1 C4 1\n1 1 E4 1\n2 1 G4 1\n3 1 G4 1\n"

const pedalled_tune = """
  1000 60 70 1200
  1500 64 72 1700
  1000 sustain 127  # after the press at 1000
  2000 sustain 0    # before the press at 2000
  2200 sustain 64
  2200 sustain 64
  2800 sustain 63
  2000 67 74 2200
  2500 67 60 2900
  3400 soft 0
  900 soft 127

  """

fn with_pedalled_tune(scene: fn()) {
  scenarios.run(main, autostart: false, files: [("tune", tune), ("take", pedalled_tune)], () => {
    expect run_command("encode tune take -o coded") == CommandResult {}
    scene()
  })
}

test "decode prints every move among the presses" with scenarios {
  stdout = """
    900 soft 127
    1000 60 70 1200
    1000 sustain 127
    1500 64 72 1700
    2000 sustain 0
    2000 67 74 2200
    2200 sustain 64
    2200 sustain 64
    2500 67 60 2900
    2800 sustain 63
    3400 soft 0

    """
  with_pedalled_tune(() => {
    expect run_command("decode tune coded") == CommandResult { stdout }
  })
}

test "align prints each move in its place" with scenarios {
  stdout = """
    900 soft 127  # pedal
    1000 60 70 1200  # note 0 1 60 1
    1000 sustain 127  # pedal
    1500 64 72 1700  # note 1 1 64 1
    2000 sustain 0  # pedal
    2000 67 74 2200  # note 2 1 67 1
    2200 sustain 64  # pedal
    2200 sustain 64  # pedal
    2500 67 60 2900  # note 3 1 67 1
    2800 sustain 63  # pedal
    3400 soft 0  # pedal

    """
  with_pedalled_tune(() => {
    expect run_command("align tune take") == CommandResult { stdout }
  })
}

test "a bad move is refused, and so are moves with no presses" with scenarios {
  (input, message) = each(
    (
      "1000 60 70 1200\n1100 sustain 127\n1300 sustain 128\n",
      "line 3 of the performance: the depth must be a whole number from 0 to 127",
    ),
    ("1100 sustain 127\n1300 sustain 0\n", "the performance has no presses"),
  )

  out = each("new", "coded")
  with_pedalled_tune(() => {
    before = read_file_bytes(out)
    expect run_command("encode tune - -o {out}", input: input) == failure(1, message)
    expect read_file_bytes(out) == before
  })
}

test "align accepts moves with no presses" with scenarios {
  with_pedalled_tune(() => {
    expect run_command("align tune -", input: "5 soft 9")
      == CommandResult { stdout: "5 soft 9  # pedal\n" }
  })
}

test "--sounding ends a note when the sustain pedal comes up, or its key is struck again"
    with scenarios {
  stdout = "1000 60 70 2000\n1500 64 72 2000\n2000 67 74 2500\n2500 67 60 2900\n"
  with_pedalled_tune(() => {
    expect run_command("decode tune coded --sounding") == CommandResult { stdout }
  })
}

test "--sounding follows the sostenuto pedal, and ends what's still held with the take"
    with scenarios {
  input = """
    0 36 80 300
    0 48 80 200
    200 sostenuto 127
    400 72 60 500
    600 36 70 700
    800 76 60 950
    900 sostenuto 100
    1000 sustain 127
    1100 sostenuto 0
    1200 79 60 1250
    1300 sustain 0
    1300 sustain 127
    1400 sustain 0
    1500 sustain 90
    1600 60 50 1700
    1610 64 50 2000
    1800 soft 127

    """
  stdout = """
    0 36 80 600
    0 48 80 200
    400 72 60 500
    600 36 70 1400
    800 76 60 950
    1200 79 60 1400
    1600 60 50 2000
    1610 64 50 2000

    """
  with_tool(() => {
    write_file(
      "held",
      "0 2 C2 2\n0 1 C3 2\n2 1 C5 1\n3 1 C2 2\n4 1 E5 1\n6 1 G5 1\n8 2 C4 1\n8 2 E4 1\n",
    )
    expect run_command("encode held - -o take", input: input) == CommandResult {}
    expect run_command("decode held take --sounding") == CommandResult { stdout }
  })
}

test "--sounding changes nothing for a file with no moves, even one that's cut short"
    with scenarios {
  lines = List.filled_by(100, i => "{100 * i} {60 + i % 8} 64 {100 * i + 950}\n")
  with_tool(() => {
    expect run_command("encode scale - -o long", input: lines.join("")) == CommandResult {}
    coded = read_file_bytes("long") else panic("it was just saved")
    write_file("long", coded[..coded.size - each(0, 5)])
    expect run_command("decode scale long --sounding") == run_command("decode scale long")
  })
}

// A take of 100 presses, whose sustain pedal goes down for good just after the 60th. Returns its
// lines, its file, and the lines that `--sounding` should print.
fn held_to_the_end() -> (List<Text>, List<u8>, List<Text>) {
  var lines = List.filled_by(100, i => "{100 * i} {i} 64 {100 * i + 90}\n")
  lines.insert(60, "5995 sustain 127\n")
  expect run_command("encode scale - -o long", input: lines.join("")) == CommandResult {}
  heard = lines[..60] + List.filled_by(40, i => "{6000 + 100 * i} {60 + i} 64 9990\n")
  (lines, read_file_bytes("long") else panic("it was just saved"), heard)
}

test "from a file that goes wrong, no line is missing and no end is guessed" with scenarios {
  is_cut = each(true, false)
  with_tool(() => {
    var (lines, coded, heard) = held_to_the_end()
    if is_cut { coded.pop() } else { coded[coded.size - 1] ^= 1 }
    write_file("long", coded)
    refused = failure(1, "the coded performance is {if is_cut { "cut short" } else { "damaged" }}")
    expect run_command("decode scale long")
      == CommandResult { ..refused, stdout: lines[..64].join("") }
    expect run_command("decode scale long --sounding")
      == CommandResult { ..refused, stdout: heard[..60].join("") }
  })
}

test "--sounding prints each press once its end is known, while the input is still open"
    with scenarios {
  with_tool(() => {
    (_, coded, heard) = held_to_the_end()
    process = start_command("decode scale - --sounding")
    process.type_bytes(coded[..coded.size - 5])
    expect becomes_true(1s, () => process.stdout() == heard[..60].join(""))

    process.type_bytes(coded[coded.size - 5..])
    expect becomes_true(1s, () => process.stdout() == heard.join(""))

    process.close_input()
    expect process.wait_for_exit(1s) == 0
  })
}

test "--sounding loses no press when the last block is empty" with scenarios {
  presses = List.filled_by(63, i => "{i} {i} 64 62\n").join("")
  with_tool(() => {
    expect run_command("encode scale - -o take", input: "0 sustain 127\n{presses}")
      == CommandResult {}
    expect run_command("decode scale take --sounding") == CommandResult { stdout: presses }
  })
}

const rise = "0 1 C4 1\n0 4 C3 2\n1 1 E4 1\n2 1 G4 1\n2 1 B4 1\n3 1 C5 1\n"

const dry_rise =
  "0 60 70 400\n5 48 55 1900\n500 64 72 900\n1000 71 75 1400\n1000 67 74 1350\n1500 72 80 2100\n"

const wet_rise = """
  0 60 70 400
  5 48 55 450
  500 64 72 900
  1000 67 74 1200
  1000 sustain 127
  1010 71 75 1250
  1480 soft 90
  1500 72 80 1700
  1600 sustain 0
  1800 soft 0

  """

fn with_rise(scene: fn()) {
  scenarios.run(main, autostart: false, files: [("rise", rise)], () => {
    expect run_command("encode rise - -o dry", input: dry_rise) == CommandResult {}
    expect run_command("encode rise - -o wet", input: wet_rise) == CommandResult {}
    scene()
  })
}

test "--from prints the lines from its time on, after setting the pedals that are down"
    with scenarios {
  (arguments, stdout) = each(
    ("dry --from 0", dry_rise),
    ("wet --from 0", wet_rise),
    ("dry --from 1000", "1000 71 75 1400\n1000 67 74 1350\n1500 72 80 2100\n"),
    ("dry --from 1501", ""),
    ("wet --from 6", wet_rise.trim_prefix("0 60 70 400\n5 48 55 450\n")),
    (
      "wet --from 1490",
      "1490 sustain 127\n1490 soft 90\n1500 72 80 1700\n1600 sustain 0\n1800 soft 0\n",
    ),
    ("wet --from 1801", ""),
    ("wet --sounding --from 501", "1000 67 74 1600\n1010 71 75 1600\n1500 72 80 1700\n"),
    ("wet --sounding --from 1001", "1010 71 75 1600\n1500 72 80 1700\n"),
    ("dry --sounding --from 1001", "1500 72 80 2100\n"),
  )

  with_rise(() => {
    expect run_command("decode rise {arguments}") == CommandResult { stdout }
  })
}

test "--from sets the sostenuto pedal a moment early, so that it catches no key" with scenarios {
  input = """
    0 36 80 300
    100 sostenuto 127
    1000 72 70 1100
    1200 soft 90
    1300 sustain 127
    1500 74 70 1600
    1800 sustain 0
    4000 sostenuto 0

    """
  lines = input.lines().map(line => "{line}\n")
  (arguments, stdout) = each(
    ("1000", "999 sostenuto 127\n{lines[2..].join("")}"),
    ("1500", "1499 sostenuto 127\n1500 sustain 127\n1500 soft 90\n{lines[5..].join("")}"),
    ("100", lines[1..].join("")),
    ("1000 --sounding", "1000 72 70 1100\n1500 74 70 1800\n"),
  )

  with_tool(() => {
    write_file("drone", "0 8 C2 2\n2 1 C5 1\n3 1 D5 1\n")
    expect run_command("encode drone - -o take", input: input) == CommandResult {}
    expect run_command("decode drone take --from {arguments}") == CommandResult { stdout }
  })
}

test "--from takes only a whole number, 0 or more" with scenarios {
  value = each(" 1.5", " -1", "=-1", " 1e3", " 5s", " +", " -99999999999999999999", "=", "")
  with_rise(() => {
    refused = run_command("decode rise dry --from{value}")
    expect refused.exit_code == 2 and refused.stdout == "" and refused.stderr.contains("--from")
  })
}

test "--from takes the latest time that there can be, and any later one" with scenarios {
  press = "9223372036854775807 60 1 9223372036854775807\n"
  option = each("", " --sounding")
  with_tool(() => {
    expect run_command("encode scale - -o take", input: "0 soft 0\n{press}") == CommandResult {}
    expect run_command("decode scale take{option} --from 9223372036854775807")
      == CommandResult { stdout: press }
    for time in ["9223372036854775808", "9".repeat(60)] {
      expect run_command("decode scale take{option} --from {time}") == CommandResult {}
    }
  })
}

test "a different score is refused, wherever --from falls" with scenarios {
  with_rise(() => {
    write_file("other", rise.replace("C5", "D5"))
    expect run_command("decode other dry --from {each("1000", "9000", "9".repeat(30))}")
      == failure(1, "this was coded against a different score")
  })
}

test "a file that goes wrong is refused, wherever --from falls" with scenarios {
  time = each("0", "6250", "7000", "20000", "9".repeat(30))
  option = each("", " --sounding")
  with_tool(() => {
    (lines, coded, heard) = held_to_the_end()
    write_file("long", coded[..coded.size - 1])
    stdout = if time != "0" {
      ""
    } else if option == "" {
      lines[..64].join("")
    } else {
      heard[..60].join("")
    }

    expect run_command("decode scale long{option} --from {time}")
      == CommandResult { ..failure(1, "the coded performance is cut short"), stdout }

    var damaged = copy coded
    damaged[30] ^= 1  // in the first block
    write_file("long", damaged)
    expect run_command("decode scale long{option} --from {time}")
      == failure(1, "the coded performance is damaged")
  })
}

test "--from doesn't wait for the rest of the file, even under a note that's held to the end"
    with scenarios {
  presses = List.filled_by(100, i => "{100 + 100 * i} {i + 1} 64 {190 + 100 * i}\n")
  (option, opening, ready) = each(("", "1049 sostenuto 127\n", 62), (" --sounding", "", 61))
  with_tool(() => {
    input = "0 0 64 10\n5 sostenuto 127\n{presses.join("")}"
    expect run_command("encode scale - -o long", input: input) == CommandResult {}
    coded = read_file_bytes("long") else panic("it was just saved")
    process = start_command("decode scale - --from 1050{option}")
    process.type_bytes(coded[..coded.size - 5])
    expect becomes_true(1s, () => process.stdout() == "{opening}{presses[10..ready].join("")}")

    process.type_bytes(coded[coded.size - 5..])
    process.close_input()
    expect process.wait_for_exit(1s) == 0
    expect process.stdout() == "{opening}{presses[10..].join("")}"
  })
}

test "a pedal that went down blocks before --from is set, unless nothing is left to play"
    with scenarios {
  with_tool(() => {
    _ = held_to_the_end()
    expect run_command("decode scale long --from 9900")
      == CommandResult { stdout: "9900 sustain 127\n9900 99 64 9990\n" }
    expect run_command("decode scale long --from 9901") == CommandResult {}
  })
}

test "the help has --from" with scenarios {
  with_tool(() => {
    expect run_command("decode --help").stdout.contains("--from TIME")
  })
}
