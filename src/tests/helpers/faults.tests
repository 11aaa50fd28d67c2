// Helpers that interrupt a command, or put something in its way.
import io
import sim
import tasks
import server/scenarios { main_host, power_loss, run_command, wait, write_file }
import ./box { send }

// What cuts a command short.
pub type Interruption = kill | power_cut | disk_error

pub fn run_with_disk_error(command: Str, operation: Int) -> scenarios.CommandResult {
  main_host().edit_disk(disk => disk.failing_calls = [operation])
  result = run_command(command)
  main_host().edit_disk(disk => disk.failing_calls = [])
  result
}

// Runs a command, and returns its exit code. The interruption comes at any of its file operations.
pub fn interrupt(command: Str, interruption: Interruption) -> Int {
  operation = 1 + Sim.below(320)
  if interruption is :disk_error { return run_with_disk_error(command, operation).exit_code }

  (result, _) = sim.pause_at_file_operation(
    operation,
    1m,
    () => run_command(command),
    caller => sim.kill(caller),
  )
  if interruption is :power_cut { power_loss() }
  result.exit_code
}

// Repeats the test for each file operation of `work`, which must have fewer than `limit`. The work
// is paused there for `meanwhile`, whose result is none if the work had ended by then.
pub fn at_each_file_operation<A, B>(
  limit: Int,
  work: concurrent fn() -> A,
  meanwhile: concurrent fn() -> B,
) -> (A, B?) {
  operation = each(1..=limit)
  results = sim.pause_at_file_operation(operation, 1m, work, _ => meanwhile())
  if operation == limit { expect results.1 is none }  // So no operation was left out.
  results
}

pub fn while_denied(paths: [Text], scene: fn()) {
  main_host().edit_disk(disk => disk.denied = copy paths)
  scene()
  main_host().edit_disk(disk => disk.denied = [])
}

pub fn while_open_for_writing(name: Str, scene: concurrent fn()) {
  tasks.cancel_when(
    () => main_host().run_function(() => {
      _writer = io.Folder.open_to_edit("box").open_to_write("spool/{name}")
      _ = tasks.sleep(10m)
    }),
    () => {
      wait(1s)
      scene()
    },
  )
}

// Each of these makes a pass leave a file in the spool.
pub type WhyLeftInSpool = no_reply | not_set_aside | unreadable | being_written

// Plays a scene in which a pass has to leave the spool's file of this name there.
pub fn while_left_in_spool(why: WhyLeftInSpool, name: Str, scene: concurrent fn()) {
  id = name.split('.').list().first_items(3).join(".")
  match why {
    :no_reply => while_denied(["box/outbox/{id}.receipt", "box/outbox/{id}.refusal"], scene)
    :not_set_aside => while_denied(["box/refused/{name}"], scene)
    :unreadable => while_denied(["box/spool/{name}"], scene)
    :being_written => while_open_for_writing(name, scene)
  }
}

// Each of these keeps a message from being stored.
pub type WhyNotStored = unreadable | too_big | behind_one_too_big

// Puts a.1.2 and a.1.3 in the spool, and plays a scene in which a.1.3 has to stay there.
pub fn while_two_are_stuck(why: WhyNotStored, scene: fn()) {
  send("a.1.2 a.1.3")
  var unreadable = List<Text>()
  match why {
    :unreadable => unreadable.push("box/spool/a.1.3")
    :too_big => write_file("box/spool/a.1.3", "x".repeat(200_000))
    :behind_one_too_big => write_file("box/spool/a.1.2", "x".repeat(200_000))
  }

  main_host().edit_disk(disk => disk.free_bytes = 100_000)
  while_denied(unreadable, scene)
  main_host().edit_disk(disk => disk.free_bytes = 1_000_000)
}
