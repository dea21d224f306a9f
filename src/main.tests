// These tests run the real main on a simulated machine.
import server/scenarios {
  CommandResult, check_all_or_nothing, check_concurrent, read_file, run_command, write_file,
}

with scenarios

fn trip_file(id: Str, hiker: Str) -> Text {
  """
    \{"id": "{id}", "hiker": "{hiker}", "device": "sat-1", "checkpoints": ["2027-03-01T12:00:00Z"],
     "contacts": [\{"name": "Ann", "address": "sms:1"\}]\}
    """
}

fn with_files(scene: fn()) {
  scenarios.run(main, autostart: false, () => {
    write_file("ridge.json", trip_file("ridge", "Hana"))
    write_file("same-id.json", trip_file("ridge", "Ivo"))
    write_file("bad.json", trip_file("ridge", ""))
    scene()
  })
}

test "a trip can be added again, but not replaced" {
  with_files(() => {
    added = "Added ridge. Its first check-in is due at 2027-03-01T12:00:00.000Z.\n"
    expect run_command("add ridge.json") == CommandResult { stdout: added }
    expect run_command("add ridge.json") == CommandResult { stdout: added }
    expect run_command("add same-id.json")
      == CommandResult { exit_code: 1, stderr: "escalator: there's already a trip called ridge\n" }
    expect read_file("data/trips/ridge.json") is some(saved) and saved.contains("Hana")
  })
}

test "a bad trip is refused, with the reason" {
  with_files(() => {
    run = run_command("add bad.json")
    expect run.exit_code == 1
    expect run.stderr == `escalator: "bad.json" isn't a valid trip: "hiker": can't be blank` + "\n"
    expect read_file("data/trips/ridge.json") is none
  })
}

fn add_starting_at(starts: Str) -> CommandResult {
  contents = """
    \{"id": "ridge", "hiker": "Hana Novak", "device": "sat-4471", "starts": "{starts}",
     "checkpoints": ["2027-07-10T12:00:00+02:00", "2027-07-10T18:00:00+02:00"],
     "contacts": [\{"name": "Ann", "address": "sms:+15550100"\}]\}
    """
  write_file("ridge.json", contents)
  run_command("add ridge.json")
}

const added_in_july = "Added ridge. Its first check-in is due at 2027-07-10T10:00:00.000Z.\n"

test "a trip may say when it starts" {
  with_files(() => {
    expect add_starting_at("2027-07-10T06:00:00+02:00") == CommandResult { stdout: added_in_july }
  })
}

test "a trip that doesn't start before its first checkpoint is refused, and nothing is stored" {
  with_files(() => {
    run = add_starting_at(each("2027-07-10T11:00:00Z", "2027-07-10T10:00:00Z"))
    expect run.exit_code == 1 and run.stdout == "" and run.stderr.contains("starts")
    expect read_file("data/trips/ridge.json") is none
    expect add_starting_at("2027-07-10T09:59:59Z") == CommandResult { stdout: added_in_july }
  })
}

fn add_with_sign_off(phrase: Str) -> CommandResult {
  contents = """
    \{"id": "ridge", "hiker": "Hana Novak", "device": "sat-4471", "starts": "2027-07-10T06:00:00Z",
     "checkpoints": ["2027-07-10T12:00:00Z", "2027-07-10T18:00:00Z"], "sign_off": "{phrase}",
     "contacts": [\{"name": "Ann", "address": "sms:+15550100"\}]\}
    """
  write_file("ridge.json", contents)
  run_command("add ridge.json")
}

const added_for_noon = "Added ridge. Its first check-in is due at 2027-07-10T12:00:00.000Z.\n"

test "a trip may have a sign-off phrase, which can't be changed" {
  with_files(() => {
    for _ in 0..2 {
      expect add_with_sign_off("Trip over") == CommandResult { stdout: added_for_noon }
    }

    expect add_with_sign_off("Home")
      == CommandResult { exit_code: 1, stderr: "escalator: there's already a trip called ridge\n" }
  })
}

test "a trip with a phrase can be ended in either way, even if its checkpoints are past" {
  with_files(() => {
    expect add_with_sign_off("Trip over") == CommandResult { stdout: added_for_noon }
    expect run_command("end ridge") == CommandResult { stdout: "Ended ridge.\n" }
    again = run_command("add ridge.json")
    expect again.exit_code == 1 and again.stdout == "" and again.stderr.contains("ended")

    plan = read_file("ridge.json") else panic("no plan")
    write_file("past.json", plan.replace("ridge", "past").replace("2027", "2026"))
    expect run_command("add past.json") == CommandResult {
      stdout: "Added past. Its first check-in is due at 2026-07-10T12:00:00.000Z.\n",
    }

    expect run_command("end past --safe") == CommandResult {
      stdout: "Ended past. Anyone who was alerted will be told that the hiker is safe.\n",
    }
  })
}

test "a phrase that's blank or over 100 characters is refused, and nothing is stored" {
  with_files(() => {
    run = add_with_sign_off(each("  ", "x".repeat(101)))
    expect run.exit_code == 1 and run.stdout == "" and run.stderr.contains("sign_off")
    expect read_file("data/trips/ridge.json") is none
    expect add_with_sign_off("é".repeat(100)) == CommandResult { stdout: added_for_noon }
  })
}

test "whatever fails, a trip is added whole or not at all" {
  with_files(() => check_all_or_nothing("add ridge.json"))
}

test "of two trips that are added at once with one id, just one is taken" {
  with_files(() => check_concurrent("add ridge.json", "add same-id.json"))
}

test "a trip can be ended again, and its id can't be reused" {
  with_files(() => {
    expect run_command("end ridge")
      == CommandResult { exit_code: 1, stderr: "escalator: there's no trip called ridge\n" }
    expect run_command("end ../ridge").exit_code == 2

    expect run_command("add ridge.json").exit_code == 0
    for _ in 0..2 {
      expect run_command("end ridge") == CommandResult { stdout: "Ended ridge.\n" }
    }

    expect run_command("add ridge.json") == CommandResult {
      exit_code: 1,
      stderr: "escalator: the trip ridge has ended, and an id can't be used again\n",
    }
  })
}

test "a trip can be ended as safe again, and its id can't be reused" {
  with_files(() => {
    expect run_command("add ridge.json").exit_code == 0
    ended = "Ended ridge. Anyone who was alerted will be told that the hiker is safe.\n"
    for _ in 0..2 {
      expect run_command("end ridge --safe") == CommandResult { stdout: ended }
    }

    run = run_command("add ridge.json")
    expect run.exit_code == 1 and run.stdout == "" and run.stderr.contains("ended")
  })
}

test "a trip that's unknown, or has ended in another way, can't be ended as safe" {
  with_files(() => {
    expect run_command("end valley --safe")
      == CommandResult { exit_code: 1, stderr: "escalator: there's no trip called valley\n" }

    write_file("valley.json", trip_file("valley", "Hana Novak"))
    expect run_command("add valley.json").exit_code == 0
    expect run_command("end valley") == CommandResult { stdout: "Ended valley.\n" }
    for _ in 0..2 {
      expect run_command("end valley --safe")
        == CommandResult { exit_code: 1, stderr: "escalator: the trip valley has already ended\n" }
    }
  })
}

test "a trip that's ended in both ways at once ends as if one came first" {
  with_files(() => {
    expect run_command("add ridge.json").exit_code == 0
    check_concurrent("end ridge", "end ridge --safe")
  })
}

test "whatever fails, a trip is ended or still watched" {
  with_files(() => {
    expect run_command("add ridge.json").exit_code == 0
    check_all_or_nothing(each("end ridge", "end ridge --safe"))
  })
}

test "an id can't be reused while its trip is being ended" {
  with_files(() => {
    expect run_command("add ridge.json").exit_code == 0
    check_concurrent("end ridge", "add same-id.json")
  })
}

// ## Other spellings, other folders and options

fn write_plan(file: Str, id: Str, checkpoints: Str) {
  contents = """
    \{"id": "{id}", "hiker": "Hana Novak", "device": "sat-4471", "checkpoints": [{checkpoints}],
     "contacts": [\{"name": "Ann", "address": "sms:+15550100"\}]\}
    """
  write_file(file, contents)
}

test "a trip is the same however its file spells it, and is only known in its own data folder" {
  with_files(() => {
    write_plan("ridge.json", "ridge", `"2027-07-10T23:30:00.25-07:00"`)
    write_file(
      "respelled.json",
      `{"contacts": [{"name": "Ann", "address": "sms:+15550100"}], "grace_minutes": 30, `
        + `"checkpoints": ["2027-07-11T06:30:00.250Z"], "device": "sat-4471", `
        + `"hiker": "Hana Novak", "id": "ridge"}`,
    )
    added = "Added ridge. Its first check-in is due at 2027-07-11T06:30:00.250Z.\n"
    expect run_command("add ridge.json --data north") == CommandResult { stdout: added }
    expect run_command("add respelled.json --data north") == CommandResult { stdout: added }

    expect run_command("end ridge")
      == CommandResult { exit_code: 1, stderr: "escalator: there's no trip called ridge\n" }
    expect run_command("end ridge --safe --data north") == CommandResult {
      stdout: "Ended ridge. Anyone who was alerted will be told that the hiker is safe.\n",
    }

    expect run_command("end ridge --data north") == CommandResult { stdout: "Ended ridge.\n" }
  })
}

test "a checkpoint can't be given twice, even in two time zones" {
  with_files(() => {
    write_plan("twice.json", "gorge", `"2027-07-10T12:00:00Z", "2027-07-10T14:00:00+02:00"`)
    run = run_command("add twice.json")
    expect run.exit_code == 1 and run.stdout == "" and run.stderr.contains("checkpoints")
  })
}

test "a poll of no time is refused" {
  with_files(() => {
    run = run_command("watch --poll 0s")
    expect run.exit_code == 2 and run.stdout == "" and run.stderr.contains("poll")
  })
}
