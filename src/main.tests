// These tests run the real main on a simulated machine, with the files in example/.
import server/scenarios { CommandResult, run_command, start_command, write_file }

const example = embed "../example/"
const expected_report: [u8] = embed "../example/report.txt"
const lists = "--species species.csv --places places.txt --rules rules.txt"

fn with_example(scene: fn()) {
  scenarios.run(main, autostart: false, () => {
    for (name, contents) in example { write_file("./{name}", contents) }
    scene()
  })
}

test "the example's report" with scenarios {
  with_example(() => {
    expect run_command("catalog.csv {lists}")
      == CommandResult { stdout: expected_report.utf8_lossy() }
  })
}

test "an empty collection still has a report" with scenarios {
  with_example(() => {
    write_file("catalog.csv", "number,minerals,locality\n")
    if each(false, true) {
      write_file("species.csv", "name,status,formula,refers to\n")
      write_file("places.txt", "")
      write_file("rules.txt", "")
    }

    outcome = run_command("catalog.csv {lists}")
    expect outcome.exit_code == 0 and outcome.stdout.contains("Holdings by species")
  })
}

test "every mistake in a file is reported with its line, and there's no report" with scenarios {
  with_example(() => {
    write_file("rules.txt", "Oxides: has Oh\n\nOthers")
    expect run_command("catalog.csv {lists}") == CommandResult {
      exit_code: 1,
      stderr: """
        mineral-profile: rules.txt:1: "Oh" isn't an element, or a group such as CO3
        mineral-profile: rules.txt:3: expected a class, a colon and a condition

        """,
    }
  })
}

test "a rule with an amount before a group is refused" with scenarios {
  with_example(() => {
    write_file("rules.txt", "Heptahydrates: has SO4 and has 7H2O\nOther sulfates: has SO4\n")
    expect run_command("catalog.csv {lists}") == CommandResult {
      exit_code: 1,
      stderr: "mineral-profile: rules.txt:1: \"7H2O\" isn't an element, or a group such as CO3\n",
    }
  })
}

test "a formula that ends in a polytype is refused" with scenarios {
  with_example(() => {
    written = each("MoS2-2H", "MoS2 (2H1)", "ZnS(2H)", "Fe7S8-4C")
    write_file("species.csv", "name,status,formula,refers to\nOre,species,{written},\n")
    write_file("rules.txt", "Sulfides: has S")
    outcome = run_command("catalog.csv {lists}")
    expect outcome.exit_code == 1 and outcome.stdout == ""
    expect outcome.stderr.starts_with(
      "mineral-profile: species.csv:2: can't read the formula of Ore"
    )
    expect outcome.stderr.contains("polytype")
  })
}

test "synonyms that only refer to each other are refused" with scenarios {
  with_example(() => {
    rows = "Gold,species,Au,\nGlance,synonym,,Glanz\nGlanz,synonym,,Glance\n"
    write_file("species.csv", "name,status,formula,refers to\n{rows}")
    expect run_command("catalog.csv {lists}") == CommandResult {
      exit_code: 1,
      stderr: """
        mineral-profile: species.csv:3: Glance only leads in a circle
        mineral-profile: species.csv:4: Glanz only leads in a circle

        """,
    }
  })
}

test "a catalog with ditto marks is refused" with scenarios {
  with_example(() => {
    rows = "1,Gold,Brazil\n2,Quartz,\"\n3,Galena,\"\n"
    write_file("catalog.csv", "number,minerals,locality\n{rows}")
    problem = "a lone quote, such as a ditto mark, joins this row to the next"
    expect run_command("catalog.csv {lists}")
      == CommandResult { exit_code: 1, stderr: "mineral-profile: catalog.csv:3: {problem}\n" }
  })
}

test "a missing list of places is named" with scenarios {
  with_example(() => {
    expect run_command("catalog.csv {lists.replace("places.txt", "gone.txt")}") == CommandResult {
      exit_code: 2,
      stderr: "mineral-profile: gone.txt: no such file or folder\n",
    }
  })
}

test "a file that can't be read, or a wrong command line, exits with 2" with scenarios {
  with_example(() => {
    expect run_command("gone.csv {lists}") == CommandResult {
      exit_code: 2,
      stderr: "mineral-profile: gone.csv: no such file or folder\n",
    }

    write_file("latin.csv", [u8(0xf6)])
    outcome = run_command("latin.csv {lists}")
    expect outcome.exit_code == 2 and outcome.stderr.ends_with("Save it again as UTF-8\n")
    expect run_command("catalog.csv").exit_code == 2
  })
}

test "--classes refuses what --top refuses, in the same words" with scenarios {
  with_example(() => {
    value = each("0", "-1", "1.5", "two", "99999999999999999999", "")
    refusal = run_command("catalog.csv {lists} --top {value}").stderr.lines()[0]
    outcome = run_command("catalog.csv {lists} --classes {value}")
    expect outcome.exit_code == 2 and outcome.stdout == ""
    expect outcome.stderr.lines()[0] == refusal.replace("--top", "--classes")
  })
}

test "a reader that goes away ends the tool with 141" with scenarios {
  with_example(() => {
    process = start_command("catalog.csv {lists}")
    process.close_output()
    expect process.wait_for_exit(1m) == 141
  })
}

test "a species with no formula is still held, and a group of one stays unresolved" with scenarios {
  with_example(() => {
    write_file("species.csv", "name,status,formula,refers to\nOpal,species,,\nSilica,group,,Opal")
    write_file("rules.txt", "Oxides: has O")
    write_file("catalog.csv", "number,minerals,locality\n1,Opal,\n2,Silica,")
    lines = run_command("catalog.csv {lists}").stdout.lines().map(line => input.tidy(line))
    expect lines.has("Opal 1 (no class)") and lines.has("Opal* 1")
    expect lines.has("Silica 1 a group, which includes Opal; see 2")
  })
}
