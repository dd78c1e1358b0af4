// These tests run the real main on a simulated machine. This file has the helpers for that, and the
// tests of the example and the exit code. Each other subject has a file in end_to_end/.
import server/scenarios { CommandResult, run_command, write_file }

pub const old_rules: [u8] = embed "../examples/old.rules"
pub const new_rules: [u8] = embed "../examples/new.rules"
pub const example_appointments: [u8] = embed "../examples/appointments.csv"

pub fn with_no_files(scene: fn()) { scenarios.run(main, autostart: false, scene: scene) }

// Starts with the examples in the files "old", "new" and "booked".
pub fn with_examples(scene: fn()) {
  with_no_files(() => {
    write_file("old", old_rules)
    write_file("new", new_rules)
    write_file("booked", example_appointments)
    scene()
  })
}

pub fn refused(message: Str) -> CommandResult {
  CommandResult { exit_code: 2, stderr: "zonediff: {message}\n" }
}

pub const example_stretches = """
  Stretches where the editions disagree
  zone              from                  until                 old     new
  America/New_York  2028-03-12T07:00:00Z  2028-04-02T07:00:00Z  -05:00  -04:00
  America/New_York  2028-10-29T06:00:00Z  2028-11-05T06:00:00Z  -05:00  -04:00
  America/New_York  2029-03-11T07:00:00Z  2029-04-01T07:00:00Z  -05:00  -04:00
  America/New_York  2029-10-28T06:00:00Z  2029-11-04T06:00:00Z  -05:00  -04:00
  America/New_York has 15,940 more stretches after 2029, from 2030-03-10T07:00:00Z.

  """

const example_verdicts = """
  Appointments
  id        zone              pin      time                  verdict          old                        new                                           note
  dentist   America/New_York  wall     2028-03-20T09:00:00   shifted          2028-03-20T14:00:00Z       2028-03-20T13:00:00Z                          happens 1h earlier
  webinar   America/New_York  instant  2028-03-20T14:00:00Z  shifted          2028-03-20T09:00:00-05:00  2028-03-20T10:00:00-04:00                     1h later on the clock
  backup    America/New_York  wall     2028-03-12T02:30:00   now impossible   2028-03-12T07:30:00Z       none                                          the clock skips this time
  handover  America/New_York  wall     2028-11-05T01:30:00   newly ambiguous  2028-11-05T06:30:00Z       2028-11-05T05:30:00Z or 2028-11-05T06:30:00Z  the clock repeats this time
  picnic    America/New_York  wall     2028-07-04T12:00:00   unchanged        2028-07-04T16:00:00Z       2028-07-04T16:00:00Z
  standup   Asia/Tokyo        instant  2028-03-20T00:00:00Z  unchanged        2028-03-20T09:00:00+09:00  2028-03-20T09:00:00+09:00
  6 appointments: 2 unchanged, 2 shifted, 1 newly ambiguous, 1 now impossible

  """

test "the example's stretches" with scenarios {
  with_examples(() => {
    expect run_command("old new") == CommandResult { stdout: example_stretches }
  })
}

test "the example's whole report" with scenarios {
  with_examples(() => {
    expect run_command("old new booked")
      == CommandResult { exit_code: 1, stdout: "{example_stretches}\n{example_verdicts}" }
  })
}

test "the exit code is 0 if every appointment is unchanged" with scenarios {
  with_examples(() => { expect run_command("old old booked").exit_code == 0 })
}

test "one affected appointment of any kind makes the exit code 1, wherever it stands"
    with scenarios {
  (time, verdict) = each(
    ("wall,2028-03-20 09:00", "shifted"),
    ("instant,2028-03-20T09:00Z", "shifted"),
    ("wall,2028-11-05 01:30", "newly ambiguous"),
    ("wall,2028-03-12 02:30", "now impossible"),
  )
  var rows = List.filled(2, "b,Asia/Tokyo,wall,2028-01-01 10:00\n")
  rows.insert(each(0..3), "a,America/New_York,{time}\n")
  with_examples(() => {
    write_file("some", "id,zone,pin,time\n{rows.join("")}")
    table = run_command("old new some")
    expect table.exit_code == 1 and table.stdout.contains("2 unchanged")
    expect table.stdout.contains("1 {verdict}")
    expect run_command("old new some --csv").exit_code == 1
  })
}
