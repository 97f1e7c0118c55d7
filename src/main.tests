// These tests run the real main on a simulated machine.
import server/scenarios { CommandResult, read_file, run_command, write_file }

fn with_tool(scene: fn()) { scenarios.run(main, autostart: false, files: [], scene) }

test "a seed repeats its page, whether it's printed or saved" with scenarios {
  with_tool(() => {
    printed = run_command("--seed 9").stdout
    expect printed.starts_with("<svg ") and printed.ends_with("</svg>\n")
    expect run_command("-s 9 -o page.svg") == CommandResult {}
    expect read_file("page.svg") == printed
    expect run_command("-s 9 -o -").stdout == printed
  })
}

test "the caption gives the case number and the grade that repeat the page" with scenarios {
  set_time_limit(120s)
  with_tool(() => {
    (options, caption) = each(
      ("--seed 2 --grade 4", "(Case 2, grade 4.)"),
      ("--seed 2 --grade 5", "(Case 2, grade 5.)"),
      ("--seed 2 --grade 6", "(Case 2, grade 6.)"),
      ("--seed 9 --grade 6", "(Case 9, grade 6.)"),
      ("--seed 2406 --grade 5", "(Case 2406, grade 5.)"),
      ("--seed 10041 --no-answers", "(Case 10041, grade 4.)"),
      ("--seed 4000000123 --grade 6", "(Case 4000000123, grade 6.)"),
      ("--seed 4294967295 --grade 6 --no-answers", "(Case 4294967295, grade 6.)"),
    )

    expect run_command("{options} --out page.svg") == CommandResult {}
    saved = read_file("page.svg") else panic("it was saved")
    expect saved.contains(caption)
    expect saved.contains("ANSWERS") != options.contains("--no-answers")
  })
}

test "saving a page replaces all that was in the file" with scenarios {
  with_tool(() => {
    write_file("old.svg", "last week's page\n")
    expect run_command("-s 9 --grade 5 -o old.svg") == CommandResult {}
    expect read_file("old.svg") == run_command("-s 9 --grade 5").stdout
  })
}

test "each run without a seed gives a new page" with scenarios {
  with_tool(() => { expect run_command("").stdout != run_command("").stdout })
}

test "a wrong option is named, and no file is written" with scenarios {
  with_tool(() => {
    (options, named) = each(
      ("--seed soup", "--seed"),
      ("--seed -1", "--seed"),
      ("--seed 4294967296", "--seed"),
      ("--seed", "--seed"),
      ("--grade 3 --out kept.svg", "--grade"),
      ("--soup", "--soup"),
      ("page.svg", "operands"),
    )

    write_file("kept.svg", "last week's page\n")
    refused = run_command(options)
    expect refused.exit_code == 2 and refused.stdout == "" and refused.stderr.contains(named)
    expect read_file("kept.svg") == "last week's page\n" and read_file("page.svg") is none
  })
}

test "a grade that isn't 4, 5 or 6 is a wrong option" with scenarios {
  with_tool(() => {
    refused = run_command("--grade {each("3", "7", "hard")}{each("", " -o page.svg")}")
    expect refused.exit_code == 2 and refused.stdout == "" and refused.stderr.contains("--grade")
    expect read_file("page.svg") is none
  })
}

test "a file that can't be saved is reported" with scenarios {
  with_tool(() => {
    unsaved = run_command(each("-o missing/page.svg", "--seed 9 --out missing/page.svg"))
    expect unsaved.exit_code == 1 and unsaved.stdout == "" and read_file("missing/page.svg") is none
    expect unsaved.stderr.contains("missing/page.svg")
    expect unsaved.stderr.contains("no such file or folder")
  })
}

test "the pupil's copy is the same down to the foot, and has no answers" with scenarios {
  with_tool(() => {
    options = each("--seed 9", "--seed 9 --grade 6")
    (puzzle, answers) = run_command(options).stdout.cut_text(`<g class="answers"`)
    pupils = run_command("{options} --no-answers").stdout
    expect answers is not none and pupils.starts_with(puzzle + `<g class="worksheet">`)
    expect not ["ANSWERS", "answers", "trajectory", `"stop"`].any(word => pupils.contains(word))
  })
}

test "the default is grade 4, which has no splash or share" with scenarios {
  with_tool(() => {
    printed = run_command("--seed 9").stdout
    expect run_command("--seed 9 --grade 4").stdout == printed
    expect printed.contains("(Case 9, grade 4.)")
    expect not ["splash", "share", "tar witness", ">1/"].any(word => printed.contains(word))
  })
}

// The rates that the map prints in heavy type, less that of a cricket in the cold.
fn heavy_extras(svg: Str) -> List<Int> {
  (_, some(air)) = svg.cut_text("a cricket in it chirps ") else panic("the key gives that rate")
  night = air.cut(' ').0.to_int() else panic("it's a number")
  svg.split_text(`<g class="cricket">`).list()[1..].filter_map(cricket => {
    number = cricket.cut_text("</text>").0
    if not number.contains(`font-weight="bold"`) { return none }
    (try (try number.cut_last('>').1).to_int()) - night
  })
}

test "the heavy numbers run from no older than 18 minutes to 1, 2 or 3" with scenarios {
  with_tool(() => {
    options = each("9", "9 --grade 4", "9 --no-answers", "0", "4294967295")
    expect run_command("--seed {options} --out page.svg") == CommandResult {}
    extras = heavy_extras(read_file("page.svg") else panic("it was saved"))
    expect 6 <= extras.size <= 8 and extras.all(extra => extra >= 24)
    expect extras.max() is some(144 | 130 | 117)
  })
}
