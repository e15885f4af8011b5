// What `decode` plays with `--sounding` and `--from`. These run the real main, as main.tests does.
import server/scenarios { CommandResult, becomes_true, run_command, start_command, write_file }
import ./main { coded_bytes, failure, hundred_presses, pedalled_tune, scale, tune, with_take }

// A take of 100 presses, whose sustain pedal goes down for good just after the 60th. Returns its
// lines, and those that `--sounding` should print.
fn held_to_the_end() -> (List<Text>, List<Text>) {
  var lines = List.filled_by(100, i => "{100 * i} {i} 64 {100 * i + 90}\n")
  lines.insert(60, "5995 sustain 127\n")
  (lines, lines[..60] + List.filled_by(40, i => "{6000 + 100 * i} {60 + i} 64 9990\n"))
}

// --sounding

test "--sounding ends a note when the sustain pedal comes up, or its key is struck again"
    with scenarios {
  stdout = "1000 60 70 2000\n1500 64 72 2000\n2000 67 74 2500\n2500 67 60 2900\n"
  with_take(tune, pedalled_tune, () => {
    expect run_command("decode score coded --sounding") == CommandResult { stdout }
  })
}

test "--sounding follows the sostenuto pedal, and ends what's still held with the take"
    with scenarios {
  input = """
    0 36 80 300
    0 48 80 200
    200 sostenuto 127
    400 72 60 500
    600 36 70 700
    800 76 60 950
    900 sostenuto 100
    1000 sustain 127
    1100 sostenuto 0
    1200 79 60 1250
    1300 sustain 0
    1300 sustain 127
    1400 sustain 0
    1500 sustain 90
    1600 60 50 1700
    1610 64 50 2000
    1800 soft 127

    """
  stdout = """
    0 36 80 600
    0 48 80 200
    400 72 60 500
    600 36 70 1400
    800 76 60 950
    1200 79 60 1400
    1600 60 50 2000
    1610 64 50 2000

    """
  notes = "0 2 C2 2\n0 1 C3 2\n2 1 C5 1\n3 1 C2 2\n4 1 E5 1\n6 1 G5 1\n8 2 C4 1\n8 2 E4 1\n"
  with_take(notes, input, () => {
    expect run_command("decode score coded --sounding") == CommandResult { stdout }
  })
}

test "--sounding changes nothing for a file with no moves, even one that's cut short"
    with scenarios {
  with_take(scale, hundred_presses(hold: 950).join(""), () => {
    coded = coded_bytes()
    write_file("coded", coded[..coded.size - each(0, 5)])
    expect run_command("decode score coded --sounding") == run_command("decode score coded")
  })
}

test "from a file that goes wrong, no line is missing and no end is guessed" with scenarios {
  is_cut = each(true, false)
  (lines, heard) = held_to_the_end()
  with_take(scale, lines.join(""), () => {
    var coded = coded_bytes()
    if is_cut { coded.pop() } else { coded[coded.size - 1] ^= 1 }
    write_file("coded", coded)
    refused = failure(1, "the coded performance is {if is_cut { "cut short" } else { "damaged" }}")
    expect run_command("decode score coded")
      == CommandResult { ..refused, stdout: lines[..64].join("") }
    expect run_command("decode score coded --sounding")
      == CommandResult { ..refused, stdout: heard[..60].join("") }
  })
}

test "--sounding prints each press once its end is known, while the input is still open"
    with scenarios {
  (lines, heard) = held_to_the_end()
  with_take(scale, lines.join(""), () => {
    coded = coded_bytes()
    process = start_command("decode score - --sounding")
    process.type_bytes(coded[..coded.size - 5])
    expect becomes_true(1s, () => process.stdout() == heard[..60].join(""))

    process.type_bytes(coded[coded.size - 5..])
    expect becomes_true(1s, () => process.stdout() == heard.join(""))

    process.close_input()
    expect process.wait_for_exit(1s) == 0
  })
}

test "--sounding loses no press when the last block is empty" with scenarios {
  presses = List.filled_by(63, i => "{i} {i} 64 62\n").join("")
  with_take(scale, "0 sustain 127\n{presses}", () => {
    expect run_command("decode score coded --sounding") == CommandResult { stdout: presses }
  })
}

// --from

const rise = "0 1 C4 1\n0 4 C3 2\n1 1 E4 1\n2 1 G4 1\n2 1 B4 1\n3 1 C5 1\n"

const dry_rise =
  "0 60 70 400\n5 48 55 1900\n500 64 72 900\n1000 71 75 1400\n1000 67 74 1350\n1500 72 80 2100\n"

const wet_rise = """
  0 60 70 400
  5 48 55 450
  500 64 72 900
  1000 67 74 1200
  1000 sustain 127
  1010 71 75 1250
  1480 soft 90
  1500 72 80 1700
  1600 sustain 0
  1800 soft 0

  """

test "--from prints the lines from its time on, after setting the pedals that are down"
    with scenarios {
  (input, options, stdout) = each(
    (dry_rise, "--from 0", dry_rise),
    (wet_rise, "--from 0", wet_rise),
    (dry_rise, "--from 1000", "1000 71 75 1400\n1000 67 74 1350\n1500 72 80 2100\n"),
    (dry_rise, "--from 1501", ""),
    (wet_rise, "--from 6", wet_rise.trim_prefix("0 60 70 400\n5 48 55 450\n")),
    (
      wet_rise,
      "--from 1490",
      "1490 sustain 127\n1490 soft 90\n1500 72 80 1700\n1600 sustain 0\n1800 soft 0\n",
    ),
    (wet_rise, "--from 1801", ""),
    (wet_rise, "--sounding --from 501", "1000 67 74 1600\n1010 71 75 1600\n1500 72 80 1700\n"),
    (wet_rise, "--sounding --from 1001", "1010 71 75 1600\n1500 72 80 1700\n"),
    (dry_rise, "--sounding --from 1001", "1500 72 80 2100\n"),
  )

  with_take(rise, input, () => {
    expect run_command("decode score coded {options}") == CommandResult { stdout }
  })
}

test "--from sets the sostenuto pedal a moment early, so that it catches no key" with scenarios {
  input = """
    0 36 80 300
    100 sostenuto 127
    1000 72 70 1100
    1200 soft 90
    1300 sustain 127
    1500 74 70 1600
    1800 sustain 0
    4000 sostenuto 0

    """
  lines = input.lines().map(line => "{line}\n")
  (arguments, stdout) = each(
    ("1000", "999 sostenuto 127\n{lines[2..].join("")}"),
    ("1500", "1499 sostenuto 127\n1500 sustain 127\n1500 soft 90\n{lines[5..].join("")}"),
    ("100", lines[1..].join("")),
    ("1000 --sounding", "1000 72 70 1100\n1500 74 70 1800\n"),
  )

  with_take("0 8 C2 2\n2 1 C5 1\n3 1 D5 1\n", input, () => {
    expect run_command("decode score coded --from {arguments}") == CommandResult { stdout }
  })
}

test "--from takes only a whole number, 0 or more" with scenarios {
  value = each(" 1.5", " -1", "=-1", " 1e3", " 5s", " +", " -99999999999999999999", "=", "")
  with_take(rise, dry_rise, () => {
    refused = run_command("decode score coded --from{value}")
    expect refused.exit_code == 2 and refused.stdout == "" and refused.stderr.contains("--from")
  })
}

test "--from takes the latest time that there can be, and any later one" with scenarios {
  press = "9223372036854775807 60 1 9223372036854775807\n"
  option = each("", " --sounding")
  with_take(scale, "0 soft 0\n{press}", () => {
    expect run_command("decode score coded{option} --from 9223372036854775807")
      == CommandResult { stdout: press }
    for time in ["9223372036854775808", "9".repeat(60)] {
      expect run_command("decode score coded{option} --from {time}") == CommandResult {}
    }
  })
}

test "a different score is refused, wherever --from falls" with scenarios {
  with_take(rise, dry_rise, () => {
    write_file("other", rise.replace("C5", "D5"))
    expect run_command("decode other coded --from {each("1000", "9000", "9".repeat(30))}")
      == failure(1, "this was coded against a different score")
  })
}

test "a file that goes wrong is refused, wherever --from falls" with scenarios {
  time = each("0", "6250", "7000", "20000", "9".repeat(30))
  option = each("", " --sounding")
  (lines, heard) = held_to_the_end()
  with_take(scale, lines.join(""), () => {
    coded = coded_bytes()
    write_file("coded", coded[..coded.size - 1])
    stdout = if time != "0" {
      ""
    } else if option == "" {
      lines[..64].join("")
    } else {
      heard[..60].join("")
    }

    expect run_command("decode score coded{option} --from {time}")
      == CommandResult { ..failure(1, "the coded performance is cut short"), stdout }

    var damaged = copy coded
    damaged[30] ^= 1  // in the first block
    write_file("coded", damaged)
    expect run_command("decode score coded{option} --from {time}")
      == failure(1, "the coded performance is damaged")
  })
}

test "--from doesn't wait for the rest of the file, even under a note that's held to the end"
    with scenarios {
  presses = List.filled_by(100, i => "{100 + 100 * i} {i + 1} 64 {190 + 100 * i}\n")
  (option, opening, ready) = each(("", "1049 sostenuto 127\n", 62), (" --sounding", "", 61))
  with_take(scale, "0 0 64 10\n5 sostenuto 127\n{presses.join("")}", () => {
    coded = coded_bytes()
    process = start_command("decode score - --from 1050{option}")
    process.type_bytes(coded[..coded.size - 5])
    expect becomes_true(1s, () => process.stdout() == "{opening}{presses[10..ready].join("")}")

    process.type_bytes(coded[coded.size - 5..])
    process.close_input()
    expect process.wait_for_exit(1s) == 0
    expect process.stdout() == "{opening}{presses[10..].join("")}"
  })
}

test "a pedal that went down blocks before --from is set, unless nothing is left to play"
    with scenarios {
  (lines, _) = held_to_the_end()
  with_take(scale, lines.join(""), () => {
    expect run_command("decode score coded --from 9900")
      == CommandResult { stdout: "9900 sustain 127\n9900 99 64 9990\n" }
    expect run_command("decode score coded --from 9901") == CommandResult {}
  })
}

test "the help has --from" with scenarios {
  with_take(rise, dry_rise, () => {
    expect run_command("decode --help").stdout.contains("--from TIME")
  })
}
