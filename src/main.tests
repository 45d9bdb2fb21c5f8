// These tests run the real main on a simulated machine.
import server/scenarios { CommandResult, check_all_or_nothing, read_file, run_command }
import ./samples { pages_in, texts_in }

fn with_tool(scene: fn()) {
  scenarios.run(main, autostart: false, files: [("old.svg", "an older page")], scene)
}

// Returns the number that's printed in the corner of a puzzle sheet.
fn number_on(sheet: Str) -> Int? {
  after = try sheet.cut_text(">Puzzle ").1
  after.cut('<').0.to_int()
}

test "a page is the same whether it's printed or saved" with scenarios {
  with_tool(() => {
    printed = run_command("puzzle 7")
    expect printed.exit_code == 0 and printed.stderr == "" and number_on(printed.stdout) == 7
    expect run_command("puzzle 7 -o seven.svg") == CommandResult {}
    expect read_file("seven.svg") == printed.stdout
  })
}

test "a random puzzle shows the number that makes it again" with scenarios {
  with_tool(() => {
    sheet = run_command("puzzle").stdout
    number = number_on(sheet) else panic("the sheet has no number")
    expect run_command("puzzle {number}") == CommandResult { stdout: sheet }
  })
}

test "a random puzzle isn't always the same one" with scenarios {
  with_tool(() => {
    numbers = List.filled_by(3, _ => number_on(run_command("puzzle").stdout))
    expect numbers.any(number => number != numbers[0])
  })
}

test "a key has the same trails as its puzzle" with scenarios {
  number = each(7, 999_999, Int.max_value())
  with_tool(() => {
    key = run_command("key {number}").stdout
    expect key.contains(">Key to puzzle {number}<")

    sheet = run_command("puzzle {number}").stdout
    trails = sheet.lines().filter(line => line.starts_with("<polyline"))
    expect trails.size == 2 and trails.all(trail => key.contains(trail))
  })
}

test "a guided key has the same picture as its sheet, which may be a random one" with scenarios {
  with_tool(() => {
    sheet = run_command("puzzle --guided").stdout
    number = number_on(sheet) else panic("the sheet has no number")
    key = run_command("key {number} --guided").stdout
    expect key.contains(">Key to puzzle {number}<")

    drawn = sheet.lines().filter(line => line.starts_with("<polyline") or line.starts_with("<line"))
    expect drawn.size == 10 and drawn.all(line => key.contains(line))
  })
}

test "a number with no spots is refused, and the next one that has some is named" with scenarios {
  command = each("puzzle", "key")
  (number, next) = each((335, 336), (721_104, 721_105))
  with_tool(() => {
    expect run_command("{command} {number} --guided -o old.svg") == CommandResult {
      exit_code: 1,
      stderr: "which-way: no spots were found for puzzle {number}. The next number that has some is {next}.\n",
    }

    expect read_file("old.svg") == "an older page"
    expect run_command("{command} {next} --guided").exit_code == 0
  })
}

test "a random guided sheet is drawn again while its number has no spots" {
  for number in [721_104, 335, 7] { Random.below.answer_next(number - 1) }
  page = PageOptions { guided: true }
  expect draw(:puzzle(none, page)) == draw(:puzzle(7, page))
}

test "a wrong command line exits with 2 and draws nothing" with scenarios {
  arguments =
    each("", "ride", "key", "answers", "puzzle -1", "puzzle seven", "puzzle 9223372036854775808")
  with_tool(() => {
    result = run_command(arguments)
    expect result.exit_code == 2 and result.stdout == "" and result.stderr != ""
  })
}

test "a random set shows the number that makes it again" with scenarios {
  set_time_limit(120s)
  with_tool(() => {
    set = run_command("set").stdout
    (_, some(note)) = set.cut_text("\"end\">Set ") else panic("the set has no note")
    number = note.cut(',').0
    expect note.starts_with("{number}, 1 of 6<")
    expect run_command("set {number} --each 2 -o set.html") == CommandResult {}
    expect read_file("set.html") == set and run_command("set").stdout != set
  })
}

test "the answers are for the set that was asked for" with scenarios {
  with_tool(() => {
    result = run_command("answers 7 --each 1")
    expect result.exit_code == 0 and result.stdout.count("<section>") == 4
    expect result.stdout.contains(">Set 7, 3 of 3<")
  })
}

test "a set opens with the example that was asked for, which isn't counted" with scenarios {
  set_time_limit(120s)
  (start, options, example, answer, length, count) = each(
    (7, "", 1, "B was in front, riding right to left", 28, 6),
    (100, " --each 1", 2, "A was in front, riding right to left", 27, 3),
    (20, " --each 6", 500, "B was in front, riding left to right", 32, 18),
  )

  with_tool(() => {
    expect run_command("set {start}{options} --example {example} -o set.html") == CommandResult {}
    pages = pages_in(read_file("set.html") else panic("nothing was saved")).map(texts_in)
    expect pages.size == count + 1
    expect pages[0][0] == answer and pages[0].has("The bicycle is {length} mm long.")
    expect pages[0][2..4] == ["Key to puzzle {example}", "Set {start}, worked example"]
    expect pages[1][3] == "Set {start}, 1 of {count}"
    expect pages[1..] == pages_in(run_command("set {start}{options}").stdout).map(texts_in)
  })
}

test "an example with no spots is refused, as a guided key is" with scenarios {
  command = each("set 7", "set", "set 335")
  with_tool(() => {
    expect run_command("{command} --example 335 -o new.html") == run_command("key 335 --guided")
    expect read_file("new.html") is none
  })
}

test "an example that's one of the set's own puzzles is refused, at any level" with scenarios {
  set_time_limit(120s)

  // Set 7 is 7, 8, 12, 13, 9 and 10.
  (example, next) = each((7, 11), (8, 11), (10, 11), (12, 14))
  with_tool(() => {
    expect run_command("set 7 --example {example} -o old.svg") == CommandResult {
      exit_code: 1,
      stderr: "which-way: puzzle {example} is in set 7, so the example would give its answer away. The next number that would do is {next}.\n",
    }

    expect read_file("old.svg") == "an older page"
    expect run_command("set 7 --example {next}").exit_code == 0
  })
}

test "a number that a set skips can be its example" with scenarios {
  set_time_limit(120s)
  with_tool(() => {
    pages = pages_in(run_command("set 7 --example 11").stdout).map(texts_in)
    expect pages[0][2] == "Key to puzzle 11" and pages[0].has("The readings")
    expect pages[1..].map(page => page[2]) == [7, 8, 12, 13, 9, 10].map(number => "Puzzle {number}")
  })
}

test "the example that's offered in its place has spots" {
  // This set is 332, 333 and 334, and 335 has no spots.
  expect choose_set(332, SetOptions { each: 1, example: 332 }) fails ExampleInSet { next: 336, .. }
}

test "a random set that has the example in it is drawn again" {
  for start in [7, 8, 100] { Random.below.answer_next(start - 1) }
  pages = pages_in(draw(:set(none, SetOptions { each: 1, example: 9 }))).map(texts_in)
  expect pages.map(page => page[2..4].join(" | ")) == [
    "Key to puzzle 9 | Set 100, worked example",
    "Puzzle 101 | Set 100, 1 of 3",
    "Puzzle 102 | Set 100, 2 of 3",
    "Puzzle 100 | Set 100, 3 of 3",
  ]
}

test "a bad option, or one on the wrong command, is named, and nothing is saved" with scenarios {
  (arguments, option) = each(
    ("set 7 --each 7", "each"),
    ("set 7 --each 0", "each"),
    ("set 7 --each two", "each"),
    ("set 7 --guided", "guided"),
    ("answers 7 --each 7", "each"),
    ("answers 7 --guided", "guided"),
    ("puzzle 7 --each 2", "each"),
    ("key 7 --each 2", "each"),
    ("set 7 --example seven", "example"),
    ("set 7 --example -1", "example"),
    ("set 7 --example 9223372036854775808", "example"),
    ("set 7 --example", "example"),
    ("answers 7 --example 1", "example"),
    ("puzzle 7 --example 1", "example"),
    ("key 7 --guided --example 1", "example"),
    ("key", "NUMBER"),
  )

  with_tool(() => {
    result = run_command("{arguments} -o new.html")
    expect result.exit_code == 2 and result.stdout == "" and result.stderr.contains(option)
    expect read_file("new.html") is none
  })
}

test "a page that can't be saved is reported" with scenarios {
  with_tool(() => {
    expect run_command("puzzle 7 -o missing/seven.svg") == CommandResult {
      exit_code: 1,
      stderr: "which-way: \"missing/seven.svg\": no such file or folder\n",
    }
  })
}

test "whatever fails, a saved page is the old one or the new one" with scenarios {
  with_tool(() => check_all_or_nothing("puzzle 7 -o old.svg"))
}
