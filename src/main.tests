// These tests run the real main on a simulated machine.
import server/scenarios { CommandResult, run_command, write_file }

const old_rules: [u8] = embed "../examples/old.rules"
const new_rules: [u8] = embed "../examples/new.rules"

fn with_examples(scene: fn()) {
  scenarios.run(main, autostart: false, () => {
    write_file("old", old_rules)
    write_file("new", new_rules)
    scene()
  })
}

fn refused(message: Str) -> CommandResult {
  CommandResult { exit_code: 2, stderr: "zonediff: {message}\n" }
}

const example_stretches = """
  Stretches where the editions disagree
  zone              from                  until                 old     new
  America/New_York  2028-03-12T07:00:00Z  2028-04-02T07:00:00Z  -05:00  -04:00
  America/New_York  2028-10-29T06:00:00Z  2028-11-05T06:00:00Z  -05:00  -04:00
  America/New_York  2029-03-11T07:00:00Z  2029-04-01T07:00:00Z  -05:00  -04:00
  America/New_York  2029-10-28T06:00:00Z  2029-11-04T06:00:00Z  -05:00  -04:00
  America/New_York has 15,940 more stretches after 2029, from 2030-03-10T07:00:00Z.

  """

test "the example's stretches" with scenarios {
  with_examples(() => {
    expect run_command("old new") == CommandResult { stdout: example_stretches }
  })
}

test "--from and --through choose the years" with scenarios {
  with_examples(() => {
    expect run_command("old new --from 9999").stdout.lines()[2..] == [
      "America/New_York  9999-03-14T07:00:00Z  9999-04-04T07:00:00Z  -05:00  -04:00",
      "America/New_York  9999-10-31T06:00:00Z  9999-11-07T06:00:00Z  -05:00  -04:00",
      "America/New_York has 15,942 more stretches before 9999.",
    ]
    expect run_command("old new --through 2027").stdout.lines()[1..]
      == ["America/New_York has 15,944 more stretches after 2027, from 2028-03-12T07:00:00Z."]

    backward = run_command("old new --from 2030 --through 2029")
    expect backward.exit_code == 2 and backward.stderr.contains("--from is after --through")
  })
}

test "rules that can't be read are refused, with the file and the line" with scenarios {
  with_examples(() => {
    write_file("bad", "zone A\nbase")
    expect run_command("old missing") == refused("missing: no such file or folder")
    expect run_command("bad new") == refused(
      "bad:2: expected a signed amount under a day, such as +01:00, but found the end of the line"
    )
  })
}
