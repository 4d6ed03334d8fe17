// Kills, power cuts, failing disks and operators who act at the same moment.
import server/scenarios {
  check_all_or_nothing, check_concurrent, power_loss, run_command, set_disk_fault,
}
import ./main
import ./plant { checkpoint_name, make_checkpoint, reply_to, reply_to_script }

const day_shift = """
  ann: begin pump
  ann: set pump isolation open
  ann: read pump isolation
  ann: set pump permit draft
  ann: release pump
  ann: set pump order seal
  ann: begin fan
  ann: set fan tag hung
  bob: begin valve
  """

const views: List<Text> = ["plant sheet", "plant list"]

// A crash may leave the count behind the log. If it got ahead, the views would fail.
const unsynced: List<Text> = ["plant/step_count"]

type StoppedDate {}

StoppedDate is Clock {
  fn now(self) -> Moment { Moment.epoch() }
  forward monotonic, monotonic_micros
}

// A step that's tried again after an outage would have a later time, and sheets are compared whole.
fn main_at_one_time() -> u8 {
  with Clock = StoppedDate {} { main.main() }
}

fn with_day_shift(scene: fn()) {
  scenarios.run(main_at_one_time, autostart: false, () => {
    _ = reply_to("init")
    _ = reply_to_script(day_shift)
    scene()
  })
}

table Move    | arguments: Str {
  hand_to_bob | "plant --as ann hand-over pump --to bob --commit isolation"
  hand_to_cy  | "plant --as ann hand-over pump --to cy --commit order"
  split       | "plant --as ann split pump order --into seal --to cy"
  join        | "plant --as ann join fan pump"
  commit      | "plant --as ann commit pump"
  take_order  | "plant --as bob set valve order gasket"
  look        | "plant sheet"
}

test "whatever fails, a step happens whole or not at all" with scenarios {
  move: Move = each(:hand_to_bob, :split, :join, :commit)
  with_day_shift(() => check_all_or_nothing(move.arguments, reads: views, ignored_files: unsynced))
}

test "whatever fails, a handover that makes a checkpoint happens whole or not at all"
    with scenarios {
  set_time_limit(120s)
  line = "ann: hand-over pump --to {checkpoint_name} --commit isolation"
  reads = views + ["plant history isolation"]
  with_day_shift(
    () => check_all_or_nothing("plant run", input: line, reads: reads, ignored_files: unsynced)
  )
}

test "whatever fails, a commit that's being filed goes on record whole or not at all"
    with scenarios {
  set_time_limit(120s)
  line = "ann: hand-over pump --to {checkpoint_name} --commit @2 --commit @5"
  with_day_shift(() => {
    _ = reply_to_script("ann: commit-part pump @1\nann: set pump isolation closed")

    // The handover either starts the record's file, or adds to it.
    if each(false, true) { make_checkpoint() }
    _ = reply_to("--as bob abort valve")
    check_all_or_nothing(
      "plant run",
      input: line,
      reads: views + ["plant history isolation", "plant stale"],
      ignored_files: unsynced,
    )
  })
}

test "a script keeps its turn until it ends" with scenarios {
  relay = "ann: hand-over pump --to bob\nbob: abort pump"
  with_day_shift(
    () => check_concurrent(
      "plant run",
      "plant --as bob commit pump",
      reads: views,
      first_input: relay,
    )
  )
}

test "two commands at once act as if one ran after the other" with scenarios {
  set_time_limit(120s)
  (first, second) = (each(Move.all), each(Move.all))
  with_day_shift(() => check_concurrent(first.arguments, second.arguments, reads: views))
}

test "whatever fails, a script's handovers that were reported are kept" with scenarios {
  relay = """
    ann: hand-over pump --to bob --commit @1
    bob: hand-over pump --to cy --commit @2
    cy: hand-over pump --to di --commit @3
    """
  with_day_shift(() => {
    reported = simulate(() => run_command("plant run", input: relay)).stdout.count(" holds ")
    power_loss()

    // Each handover commits one document, so the documents say who the owner has to be.
    made = run_command("plant list").stdout.lines().size
    expect reported <= made <= reported + 1
    owners = run_command("plant sheet").stdout.lines().filter(line => line.starts_with("pump, "))
    expect owners == ["pump, owned by {["ann", "bob", "cy", "di"][made]}"]
  })
}

test "whatever fails in a handover, the owner on the next sheet outlives a power cut"
    with scenarios {
  fault: scenarios.DiskFault = each(:ok, :full)
  with_day_shift(() => {
    _ = simulate(() => run_command(Move.hand_to_bob.arguments))
    set_disk_fault(fault, optional: true)
    shown = run_command("plant sheet")
    expect shown.exit_code == 0

    power_loss()
    set_disk_fault(:ok)
    expect run_command("plant sheet").stdout == shown.stdout
  })
}

test "whatever fails while a store is made, making it again works" with scenarios {
  scenarios.run(main_at_one_time, autostart: false, () => {
    _ = simulate(() => run_command("plant init"))
    expect run_command("plant init").exit_code == 0
    expect run_command("plant run", input: day_shift).exit_code == 0
  })
}

const drop_two = "plant --as ann drop pump permit order"

test "whatever fails, a drop happens whole or not at all" with scenarios {
  with_day_shift(() => check_all_or_nothing(drop_two, reads: views, ignored_files: unsynced))
}

test "a drop and another command at once act as if one ran after the other" with scenarios {
  other: Move = each(:hand_to_cy, :split, :commit, :take_order)
  with_day_shift(() => check_concurrent(drop_two, other.arguments, reads: views))
}

test "whatever fails, edits that were reported as dropped are never committed" with scenarios {
  with_day_shift(() => {
    was_reported = simulate(() => run_command(drop_two)).stdout != ""
    power_loss()
    reply = run_command(Move.commit.arguments).stdout
    expect reply == "pump: committed @1 and closed\n"
      or (not was_reported and reply == "pump: committed @1 @2 @3 and closed\n")
  })
}
