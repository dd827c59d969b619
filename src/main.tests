// These tests run the real main on a simulated machine.
import server/scenarios { CommandResult, run_command, write_file }
import ./plan { Plan }
import ./samples { riverton_json }

const village = """
  \{"desks": 1, "booths": 2,
   "precincts": [
    \{"id": "Elm", "place": \{"x": 0, "y": 0}, "arrivals": [20, 30], "contests": 8, "room_m2": 40}],
   "workers": [
    \{"id": "ann", "home": \{"x": 0, "y": 900}, "skills": ["supervisor"]},
    \{"id": "bo", "home": \{"x": 300, "y": 400}, "max_travel_m": 500, "skills": ["clerk"]},
    \{"id": "cy", "home": \{"x": 0, "y": 0}, "skills": ["clerk"]}]}
  """

fn with_tool(scene: fn()) {
  scenarios.run(main, autostart: false, files: [("village.json", village)], scene)
}

fn refusal(message: Str) -> CommandResult {
  CommandResult { exit_code: 2, stderr: "polling: {message}\n" }
}

test "the election comes from a file or from standard input" with scenarios {
  with_tool(() => {
    from_file = run_command("village.json")
    expect from_file.exit_code == 0 and from_file.stdout.contains("Elm clerks: bo, cy\n")
    expect run_command("", input: village) == from_file
    expect run_command("-", input: village) == from_file
  })
}

const readme: [u8] = embed "../README.md"
const two_precincts: [u8] = embed "../examples/two_precincts.json"

test "the README's first election runs as shown" with scenarios {
  with_tool(() => {
    write_file("first.json", two_precincts)
    (seats, _) = run_command("--seats 2 first.json").stdout.cut_text("\n\n")
    expect readme.contains("```json\n{two_precincts.utf8_lossy()}```")
    expect readme.contains("```text\n{run_command("first.json").stdout}```")
    expect readme.contains("```text\n{seats}\n```")
  })
}

const riverton_report: [u8] = embed "../examples/riverton.txt"

test "Riverton's report is the one in examples/" with scenarios {
  with_tool(() => {
    write_file("riverton.json", riverton_json)
    expect run_command("riverton.json") == CommandResult { stdout: riverton_report.utf8_lossy() }
  })
}

test "the seats come first, and then the report for the election with those skills" with scenarios {
  with_tool(() => {
    write_file("riverton.json", riverton_json)
    trained = riverton_json.utf8_lossy()
      .replace(`["clerk"], "speaks": ["Korean"]`, `["clerk", "interpreter"], "speaks": ["Korean"]`)
      .replace(
        `8000, "skills": ["clerk"], "speaks"`,
        `8000, "skills": ["clerk", "interpreter"], "speaks"`,
      )
    expect run_command("--seats 8 riverton.json") == CommandResult {
      stdout: """
        Training seats: 2 of 8 used
          bea as Spanish interpreter, at Harbor
          jin as Korean interpreter, at Campus
          Closed precincts: 0 before, 0 after
          Unmet minimums: 1 before, 0 after
          Worst wait in minutes: 44.4 before, 26.6 after

        {run_command("", input: trained).stdout}
        """,
    }

    expect run_command("--seats 0 riverton.json") == CommandResult {
      stdout: """
        Training seats: 0 of 0 used
          Closed precincts: 0 before, 0 after
          Unmet minimums: 1 before, 1 after
          Worst wait in minutes: 44.4 before, 44.4 after

        {riverton_report.utf8_lossy()}
        """,
    }
  })
}

test "the seats' JSON has the courses and both plans" with scenarios {
  with_tool(() => {
    untrained = village.replace(`["supervisor"]`, "[]")
    before = run_command("--json", input: untrained).stdout.trim()
    after = run_command("--json village.json").stdout.trim()
    courses = `[{"worker":"ann","role":"supervisor","precinct":"Elm"}]`
    expect run_command("--json --seats 65535", input: untrained) == CommandResult {
      stdout: "\{\"courses\":{courses},\"before\":{before},\"after\":{after}}\n",
    }

    expect run_command("--json --seats 1", input: riverton_json.utf8_lossy()).stdout.starts_with(
      `{"courses":[{"worker":"jin","role":{"interpreter":"Korean"},"precinct":"Campus"}],"before":{`
    )
  })
}

test "seats have to be a whole number from 0 to 65,535" with scenarios {
  with_tool(() => {
    refused = run_command("village.json --seats {each("-1", "1.5", "65536", "")}")
    expect refused.exit_code == 2 and refused.stdout == "" and refused.stderr.contains("--seats")
  })
}

test "the plan's JSON reads back as what the library returns" with scenarios {
  with_tool(() => {
    output = run_command("--json village.json").stdout
    expect output.contains(`"clerks":["bo","cy"]`)
    expect json.decode<Plan>(output) == polling.allocate(json.decode<Election>(village))
  })
}

test "bad input is refused with its reason" with scenarios {
  with_tool(() => {
    expect run_command("x") == refusal(`"x": no such file or folder`)
    expect run_command("", input: village.replace(`"cy"`, `"bo"`))
      == refusal("two workers have the id bo")
    expect run_command("", input: village.replace("[20, 30]", "[]"))
      == refusal(`"precincts[0].arrivals": must have 1 to 24 hours`)
    expect run_command(
      "",
      input: village.replace(`"id": "cy"`, `"id": "cy", "declines": ["driver"]`),
    ) == refusal(`"workers[2].declines[0]": must be clerk, supervisor or interpreter`)

    // If this were skipped, a worker could be sent beyond their limit.
    expect run_command("", input: village.replace("max_travel_m", "max_travel"))
      == refusal(`"workers[1]": line 6: max_travel isn't allowed here. Did you mean max_travel_m?`)
  })
}

// One busy precinct. `fields` is more of the election's JSON, with a comma after each field.
fn elm_with(fields: Str) -> Text {
  """
    \{{fields} "desks": 5, "booths": 30,
     "precincts": [
      \{"id": "Elm", "place": \{"x": 0, "y": 0}, "contests": 12, "room_m2": 200,
       "arrivals": [100, 100, 100, 100, 100, 100, 100, 100, 100, 100]}],
     "workers": [
      \{"id": "s0", "home": \{"x": 0, "y": 0}, "skills": ["supervisor"]},
      \{"id": "c0", "home": \{"x": 0, "y": 0}, "skills": ["clerk"]},
      \{"id": "c1", "home": \{"x": 0, "y": 0}, "skills": ["clerk"]},
      \{"id": "c2", "home": \{"x": 0, "y": 0}, "skills": ["clerk"]},
      \{"id": "c3", "home": \{"x": 0, "y": 0}, "skills": ["clerk"]}]}
    """
}

fn elm_reserving(reserve: Str) -> Text { elm_with("\"reserve\": {reserve},") }

fn spare_section(election: Str) -> List<Text> {
  sections = run_command("", input: election).stdout.split_text("\n\n").map(part => "{part}")
  spare = sections.first_where(part => part.starts_with("Spare\n")) else panic("it's always there")
  spare.lines()[1..].map(line => "{line.trim()}")
}

test "the Spare section says what's held back, if the election has a reserve" with scenarios {
  with_tool(() => {
    expect spare_section(elm_with("")) == ["3 desks and 9 booths"]
    expect spare_section(elm_reserving("null")) == ["3 desks and 9 booths"]
    expect spare_section(elm_reserving(`{}`))
      == ["3 desks and 9 booths", "in reserve: 0 desks and 0 booths"]
    expect spare_section(elm_reserving(`{"desks": 1, "booths": 5}`))
      == ["2 desks and 4 booths", "in reserve: 1 desk and 5 booths"]
    expect spare_section(elm_reserving(`{"desks": 4}`))
      == ["0 desks and 13 booths", "in reserve: 4 desks and 0 booths", "workers: c2, c3"]
    expect spare_section(elm_reserving(`{"desks": 5, "booths": 30}`))
      == ["0 desks and 0 booths", "in reserve: 4 desks and 29 booths", "workers: c2, c3"]
    reserving = riverton_json.utf8_lossy()
      .replace(`"booths": 62,`, `"booths": 62, "reserve": {"desks": 2, "booths": 4},`)
    expect spare_section(reserving) == ["0 desks and 0 booths", "in reserve: 2 desks and 4 booths"]
  })
}

test "each plan's JSON ends with the reserve, if the election has one" with scenarios {
  with_tool(() => {
    election = elm_reserving(`{"booths": 23}`)
    plan = run_command("--json", input: election).stdout.trim()
    expect plan.ends_with(`"spare_desks":3,"spare_booths":0,"reserve":{"desks":0,"booths":23}}`)
    expect run_command("--json --seats 0", input: election).stdout
      == "\{\"courses\":[],\"before\":{plan},\"after\":{plan}}\n"
    expect run_command("--json", input: elm_with("")).stdout
      .trim()
      .ends_with(`"spare_desks":3,"spare_booths":9}`)
  })
}

test "a bad reserve is refused with its reason" with scenarios {
  with_tool(() => {
    (reserve, reason) = each(
      (`{"desks": 6}`, "the reserve has more desks than the election has"),
      (`{"booths": 31}`, "the reserve has more booths than the election has"),
      (`{"booths": -1}`, `"reserve.booths": must be 0 to 4294967295`),
      (`{"desks": 1.5}`, `"reserve.desks": must be a whole number`),
      (`{"clerks": 1}`, `"reserve": line 1: the name at column 14 isn't allowed here`),
    )

    expect run_command(each("", "--seats 1"), input: elm_reserving(reserve)) == refusal(reason)
  })
}
