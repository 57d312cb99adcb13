// Runs the program's commands for the scenes, and checks how they end.
import server/scenarios {
  CommandResult, Peers, peer_address, read_file, run_command, start_command, wait,
}
import ./network { Network }

with scenarios
with Peers = Network.new()

// ## Any command

// The command, with a query or more of a path at the end of its ROUTING_URL.
pub fn under(suffix: Str, command: Str) -> Text {
  "ROUTING_URL='{peer_address("routing")}{suffix}' {command}"
}

// Interrupts a command once it has had time for one step.
pub fn run_one_step(command: Str) {
  wait(1m)
  run = start_command(command)
  wait(10s)
  run.signal(:kill)
  _ = run.wait_for_exit(1s)
}

pub fn expect_lines(command: Str, exit_code: Int, lines: [Str]) {
  expect run_command(command) == CommandResult { exit_code, stdout: "{lines.join("\n")}\n" }
}

pub fn expect_ending(command: Str, exit_code: Int, weights_of_de: Str) {
  expect run_command(command).exit_code == exit_code and Peers.weights_of("de") == weights_of_de
}

// The command stops unfinished, and may have taken steps by then.
pub fn expect_failure(command: Str, message: Str) { check_failure(run_command(command), message) }

// It fails before it gives a verdict, sends a PATCH, or creates or changes fra's record.
pub fn expect_refusal(command: Str, message: Str) {
  (record, patch_count) = (read_file("drains/fra.json"), Peers.patch_count)
  run = run_command(command)
  check_failure(run, message)
  expect not run.stdout.contains("Draining")
  expect Peers.patch_count == patch_count and read_file("drains/fra.json") == record
}

fn check_failure(run: CommandResult, message: Str) {
  expect run.exit_code == 1 and run.stderr.contains(message)
  expect not run.stdout.contains("is empty")
}

// ## Previews and drains of fra

pub fn expect_to_finish(command: Str, ending: Str) {
  run = run_command(command)
  expect run.exit_code == 0 and run.stdout.ends_with("Draining fra would finish: {ending}\n")
}

pub fn drain_fra(options: Str = "") {
  run = run_command("drain fra {options}")
  expect run.exit_code == 0 and run.stdout.ends_with("Site fra is empty.\n")
  expect Peers.points_at("fra") == 0 and Peers.load_at("fra") == 0 and not Peers.is_figure_owed
}

// A drain's options for starting with its first look, and without.
pub fn each_start() -> Str { each("", "--anyway") }

// ## Restoring fra

// Runs a restoring that's to finish, and returns its last line.
pub fn restore_in(steps: Int, options: Str = "") -> Text {
  Peers.step_count = 0
  run = run_command("restore fra {options}")
  expect run.exit_code == 0 and run.stdout.starts_with("Reopened fra.\n")
  expect Peers.step_count == steps and Peers.routing.closed.is_empty()
  run.stdout.lines().last() else panic("it has a first line")
}

pub fn expect_partial_trial(last_lines: [Str]) {
  run = run_command("restore fra --percent 50")
  expect run.exit_code == 3 and run.stdout.ends_with("\n{last_lines.join("\n")}\n")
  expect is_record_kept()
}

// For a restoring that has just exited. If it made the table's last change, that was its last act.
pub fn expect_prompt_end() {
  step = copy Peers.last_step else return
  if step.version != Peers.routing.version { return }
  expect step.later_requests == 0 and Clock.monotonic() - step.at < 2s
}

pub fn is_record_kept() -> Bool {
  read_file("drains/fra.json") is not none and read_file("drains/fra.json.done") is none
}

pub fn is_record_set_aside() -> Bool {
  read_file("drains/fra.json") is none and read_file("drains/fra.json.done") is not none
}
