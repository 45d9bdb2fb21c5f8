// These tests run the real main on a simulated machine.
import server/scenarios { CommandResult, check_all_or_nothing, read_file, run_command }

fn with_tool(scene: fn()) {
  scenarios.run(main, autostart: false, files: [("old.svg", "an older page")], scene)
}

// Returns the number that's printed in the corner of a puzzle sheet.
fn number_on(sheet: Str) -> Int? {
  after = try sheet.cut_text(">Puzzle ").1
  after.cut('<').0.to_int()
}

test "a page is the same whether it's printed or saved" with scenarios {
  with_tool(() => {
    printed = run_command("puzzle 7")
    expect printed.exit_code == 0 and printed.stderr == "" and number_on(printed.stdout) == 7
    expect run_command("puzzle 7 -o seven.svg") == CommandResult {}
    expect read_file("seven.svg") == printed.stdout
  })
}

test "a random puzzle shows the number that makes it again" with scenarios {
  with_tool(() => {
    sheet = run_command("puzzle").stdout
    number = number_on(sheet) else panic("the sheet has no number")
    expect run_command("puzzle {number}") == CommandResult { stdout: sheet }
  })
}

test "a random puzzle isn't always the same one" with scenarios {
  with_tool(() => {
    numbers = List.filled_by(3, _ => number_on(run_command("puzzle").stdout))
    expect numbers.any(number => number != numbers[0])
  })
}

test "a key has the same trails as its puzzle" with scenarios {
  number = each(7, 999_999, Int.max_value())
  with_tool(() => {
    key = run_command("key {number}").stdout
    expect key.contains(">Key to puzzle {number}<")

    sheet = run_command("puzzle {number}").stdout
    trails = sheet.lines().filter(line => line.starts_with("<polyline"))
    expect trails.size == 2 and trails.all(trail => key.contains(trail))
  })
}

test "a guided key has the same picture as its sheet, which may be a random one" with scenarios {
  with_tool(() => {
    sheet = run_command("puzzle --guided").stdout
    number = number_on(sheet) else panic("the sheet has no number")
    key = run_command("key {number} --guided").stdout
    expect key.contains(">Key to puzzle {number}<")

    drawn = sheet.lines().filter(line => line.starts_with("<polyline") or line.starts_with("<line"))
    expect drawn.size == 10 and drawn.all(line => key.contains(line))
  })
}

test "a number with no spots is refused, and the next one that has some is named" with scenarios {
  command = each("puzzle", "key")
  with_tool(() => {
    expect run_command("{command} 335 --guided -o old.svg") == CommandResult {
      exit_code: 1,
      stderr: "which-way: no spots were found for puzzle 335. The next number that has some is 336.\n",
    }

    expect read_file("old.svg") == "an older page"
    expect run_command("{command} 336 --guided").exit_code == 0
  })
}

test "a wrong command line exits with 2 and draws nothing" with scenarios {
  arguments =
    each("", "ride", "key", "answers", "puzzle -1", "puzzle seven", "puzzle 9223372036854775808")
  with_tool(() => {
    result = run_command(arguments)
    expect result.exit_code == 2 and result.stdout == "" and result.stderr != ""
  })
}

test "a random set shows the number that makes it again" with scenarios {
  set_time_limit(120s)
  with_tool(() => {
    set = run_command("set").stdout
    (_, some(note)) = set.cut_text("\"end\">Set ") else panic("the set has no note")
    number = note.cut(',').0
    expect note.starts_with("{number}, 1 of 6<")
    expect run_command("set {number} --each 2 -o set.html") == CommandResult {}
    expect read_file("set.html") == set and run_command("set").stdout != set
  })
}

test "the answers are for the set that was asked for" with scenarios {
  with_tool(() => {
    result = run_command("answers 7 --each 1")
    expect result.exit_code == 0 and result.stdout.count("<section>") == 4
    expect result.stdout.contains(">Set 7, 3 of 3<")
  })
}

test "a bad option, or one on the wrong command, is named, and nothing is saved" with scenarios {
  (arguments, option) = each(
    ("set 7 --each 7", "each"),
    ("set 7 --each 0", "each"),
    ("set 7 --each two", "each"),
    ("set 7 --guided", "guided"),
    ("answers 7 --each 7", "each"),
    ("answers 7 --guided", "guided"),
    ("puzzle 7 --each 2", "each"),
    ("key 7 --each 2", "each"),
  )

  with_tool(() => {
    result = run_command("{arguments} -o new.html")
    expect result.exit_code == 2 and result.stdout == "" and result.stderr.contains(option)
    expect read_file("new.html") is none
  })
}

test "a page that can't be saved is reported" with scenarios {
  with_tool(() => {
    expect run_command("puzzle 7 -o missing/seven.svg") == CommandResult {
      exit_code: 1,
      stderr: "which-way: \"missing/seven.svg\": no such file or folder\n",
    }
  })
}

test "whatever fails, a saved page is the old one or the new one" with scenarios {
  with_tool(() => check_all_or_nothing("puzzle 7 -o old.svg"))
}
