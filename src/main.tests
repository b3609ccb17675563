// These tests run the real main on a simulated machine.
import server/scenarios { CommandResult, run_command, start_command }
import ./clearance { Outcome }

const harbor: [u8] = embed "../example/harbor.json"
const harbor_report: [u8] = embed "../example/harbor.txt"

fn with_tool(scene: fn()) {
  scenarios.run(main, autostart: false, files: [("in", harbor)], scene)
}

// Runs the tool on the example, with some of its text replaced.
fn run_edited(from: Str, to: Str, options: Str = "") -> CommandResult {
  run_command("--today 2026-11-19 {options}", input: harbor.utf8_lossy().replace(from, to))
}

fn rejection(message: Str) -> CommandResult {
  CommandResult { exit_code: 1, stderr: "cleared: {message}\n" }
}

test "the example's report is printed" with scenarios {
  with_tool(() => {
    expect run_command("in --today 2026-11-19")
      == CommandResult { stdout: harbor_report.utf8_lossy() }
  })
}

test "the example's outcome is printed as JSON" with scenarios {
  with_tool(() => {
    result = run_command("in --json --today 2026-11-19")
    expect result.exit_code == 0

    outcome = json.parse(result.stdout)
    var statuses = List<Text>()
    for roster in outcome.at("rosters").items() {
      for entry in roster.at("entries").items() {
        statuses.push(entry.at("status").at("type").text())
      }
    }

    expect statuses.join(" ")
      == "cleared awaiting refused cleared awaiting awaiting cleared awaiting"
    expect outcome.at("requests").item(1).json()
      == `{"family":"Rao","questions":[{"pupil":"Dev Rao","activity":"boat",`
        + `"ask":{"any_of":["Mina Rao"]},"not_enough":[{"source":{"paper":"y2",`
        + `"signed":"2026-09-02"},"why":{"type":"not_authorized"}}],`
        + `"has_earlier_refusal":false}]}`
  })
}

test "the JSON holds the library's whole outcome, under the names that callers know"
    with scenarios {
  with_tool(() => {
    printed = run_command("in --json --today 2026-11-19").stdout
    today = Date.of(2026, 11, 19) else panic("November has 30 days")
    expect json.decode_strict<Outcome>(printed)
      == clearance.clear(json.decode_strict<Records>(harbor), today)

    outcome = json.parse(printed)
    expect outcome.at("rosters").item(0).at("entries").item(2).json()
      == `{"pupil":"Cleo Marsh","status":{"type":"refused",`
        + `"by":[{"paper":"n1","signer":"Eli Marsh","signed":"2026-06-15"}],`
        + `"despite":[{"paper":"y1","signer":"Dana Marsh","signed":"2026-09-01"}]}}`
    expect outcome.at("alternatives").item(2).json()
      == `{"pupil":"Cleo Marsh","refused":["museum"],"awaiting":[]}`
    expect outcome.at("requests")
        .item(0)
        .at("questions")
        .item(0)
        .at("not_enough")
        .item(0)
        .at("why")
        .json()
      == `{"type":"outdated","changes":[{"type":"detail","name":"vessel","was":"ferry","now":"open launch"}]}`
    expect outcome.at("notices").json()
      == `[{"pupil":"Dev Rao","source":{"paper":"n4","signer":"Pat Lund","signed":"2026-11-10"},`
        + `"why":{"type":"refused_without_authority","activities":["boat"]}}]`
  })
}

// The simulated clock starts on 2027-03-01, just after 09:00 UTC. Ten hours west, it's February.
test "without --today, the day is the local one" with scenarios {
  with_tool(() => {
    signed_in_march =
      harbor.utf8_lossy().replace(`"signed": "2026-11-10"`, `"signed": "2027-03-01"`)
    expect run_command("TZ=UTC", input: signed_in_march).exit_code == 0
    expect run_command("TZ=HST10", input: signed_in_march)
      == rejection("pupil Dev Rao, paper n4: it's dated after today")
    expect run_command("TZ=Nowhere/Town in").exit_code == 2
  })
}

test "standard input is read if no file is named" with scenarios {
  with_tool(() => {
    expect run_command("--today 2026-11-19", input: harbor) == run_command("in --today 2026-11-19")
  })
}

test "each mistake in the records gets a line, and nothing is printed" with scenarios {
  with_tool(() => {
    expect run_edited(`["coach"]`, `["bus"]`)
      == rejection(`pupil Cleo Marsh, paper n1: the school's rules have no kind "bus"`)
    expect run_command("in --today 2026-11-12").stderr.lines() == [
      "cleared: pupil Ben Okafor, paper s2: it's dated after today",
      "cleared: pupil Cleo Marsh, paper s3: it's dated after today",
    ]
  })
}

test "a slip that names an unknown activity twice is one mistake" with scenarios {
  with_tool(() => {
    expect run_edited(`"yes": ["boat"]`, `"yes": ["zo"], "no": ["zo"]`) == rejection(
      `pupil Cleo Marsh, paper s3: "zo" isn't an activity in a plan that it could answer`
    )
  })
}

test "JSON that doesn't fit is rejected, with its place" with scenarios {
  with_tool(() => {
    expect run_edited(`"yes": ["boat"]`, `"No": ["boat"]`)
      == rejection(`"pupils[2].papers[2].says": line 49: No isn't allowed here. Did you mean no?`)
    expect run_edited(`"until": "2026-10-31"`, `"until": "2025-10-31"`)
      == rejection(`"pupils[3].signers[1].authority[0]": ends before it begins`)
    expect run_edited(`"until": "2027-07-31"`, `"until": "2026-07-31"`)
      == rejection(`"pupils[2].papers[1].says": ends before it begins`)
    expect run_edited(`"rise": 2.00`, `"rise": -2.00`)
      == rejection(`"trip.rules.leeway.*.rise, line 6": can't be negative`)
    expect run_edited(`"date_leeway_days": 0`, `"date_leeway_days": -1`)
      == rejection(`"trip.rules.date_leeway_days": can't be negative`)
    expect run_edited(`["water"]`, `[]`)
      == rejection(`"trip.earlier[0].activities[1].kinds": can't be empty`)
    expect run_edited(`"family": "Rao"`, `"family": " "`)
      == rejection(`"pupils[3].family": can't be blank`)
    expect run_edited(`"yes": ["boat"]`, `"no": ["boat"], "no": []`)
      == rejection(`"pupils[2].papers[2].says.no": appears twice`)
    expect run_edited(`"vessel": "open launch"`, `"vessel": "open launch", "vessel": "ferry"`)
      == rejection(`"trip.current.activities[1].details.*, line 21": appears twice`)
  })
}

test "conditions that can't be used are rejected" with scenarios {
  with_tool(() => {
    boat = `"yes": ["boat"]`
    expect run_edited(boat, boat + `, "only_if": {"boat": {"back": {"by": "3pm"}}}`) == rejection(
      `"pupils[2].papers[2].says.only_if.*.*.by, line 49": must be a time of day, such as 09:30`
    )
    expect run_edited(boat, boat + `, "only_if": {"boat": {"cost": {"at_most": "free"}}}`)
      == rejection(
        `"pupils[2].papers[2].says.only_if.*.*.at_most, line 49": must be an amount, such as 10.00`
      )

    only_if = `"only_if": {"boat": {"back": {"by": "15:30"}}}`
    expect run_edited(boat, `"yes": [], ` + only_if) == rejection(
      `pupil Cleo Marsh, paper s3: it sets conditions on "boat", but doesn't say yes to it`
    )
    expect run_edited(`"plan": "letter 2"`, `"plan": "letter 2", ` + only_if) == rejection(
      `pupil Ben Okafor, paper s2: it sets conditions, but "Grandpa Joe" isn't among the pupil's signers`
    )
  })
}

test "with --keep-going, a mistyped paper is listed above the rosters" with scenarios {
  with_tool(() => {
    (signed, mistyped) = (`"signed": "2026-11-10"`, `"signed": "2026-12-10"`)
    message = "pupil Dev Rao, paper n4: it's dated after today"
    expect run_edited(signed, mistyped) == rejection(message)

    result = run_edited(signed, mistyped, "--keep-going")
    expect result.exit_code == 0 and result.stderr == ""
    expect result.stdout.lines()[1..5] == ["", "PAPERS TO MEND", "  {message}", ""]
    expect result.stdout.lines()[5].starts_with("ROSTER for museum")

    as_json = run_edited(signed, mistyped, "--keep-going --json")
    expect as_json.exit_code == 0
    expect json.parse(as_json.stdout).at("to_mend").json()
      == `[{"pupil":"Dev Rao","paper":"n4","message":"` + message + `"}]`
  })
}

test "--keep-going changes nothing for sound records, or for any other mistake" with scenarios {
  with_tool(() => {
    for format in ["", "--json"] {
      expect run_command("in --today 2026-11-19 --keep-going {format}")
        == run_command("in --today 2026-11-19 {format}")
    }

    // A date that can't be read, and a repeated signer that leaves a no from a stranger.
    edits = [("2026-11-10", "2027-02-30"), (`"name": "Eli Marsh"`, `"name": "Dana Marsh"`)]
    for (from, to) in edits {
      result = run_edited(from, to, "--keep-going")
      expect result == run_edited(from, to)
      expect result.exit_code == 1 and result.stdout == ""
    }
  })
}

test "a name can't forge a line of errors" with scenarios {
  with_tool(() => {
    expect run_edited(`"signer": "Eli Marsh"`, `"signer": "Eli\nMarsh"`) == rejection(
      `pupil Cleo Marsh, paper n1: it says no, but "Eli\x0aMarsh" isn't among the pupil's signers`
    )
  })
}

test "a missing file or a wrong option exits with 2" with scenarios {
  with_tool(() => {
    expect run_command("x")
      == CommandResult { exit_code: 2, stderr: "cleared: \"x\": no such file or folder\n" }
    expect run_command("in --today 2026-02-30").exit_code == 2
    expect run_command("--help").stdout.contains("usage")
  })
}

test "output that's lost exits with 3" with scenarios {
  with_tool(() => {
    process = start_command("in --today 2026-11-19")
    process.close_output()
    expect process.wait_for_exit(1m) == 3
  })
}
