// Runs commands on the store in the folder `store`, and reads and spoils its files.
import io
import server/scenarios { CommandResult, main_host, read_file_bytes, run_command, write_file }

// Runs a command on the test's store, and returns its output. It has to succeed, with no warning.
pub fn ok(command: Str, input: Str = "") -> Text {
  outcome = run_command("store {command}", input: input)
  expect (outcome.exit_code, outcome.stderr) == (0, "")
  outcome.stdout
}

pub fn failure(exit_code: Int, message: Str) -> CommandResult {
  CommandResult { exit_code, stderr: "{message}\n" }
}

pub fn contents(name: Str) -> List<u8> { read_file_bytes("store/{name}") else panic("no {name}") }

pub fn has_file(name: Str) -> Bool { read_file_bytes("store/{name}") is not none }

pub fn flip_byte(name: Str, at: Size) {
  var damaged = contents(name)
  damaged[at] ^= 1
  write_file("store/{name}", damaged)
}

pub type Files = List<(Text, List<u8>)>

pub fn files_in(folder: Str) -> Files {
  names = main_host().run_function(() => io.list_names("./{folder}"))
  names.map(name => (name, read_file_bytes("{folder}/{name}") else panic("it was listed")))
}

pub fn lay_out(folder: Str, files: Files) {
  main_host().run_function(() => io.remove_tree("./{folder}"))
  for (name, bytes) in files { write_file("{folder}/{name}", bytes) }
}

pub const receipt_size = 16

pub const preview_line = "preview: nothing was changed\n"

// Previews a revision and then makes it. They have to agree, and only the second may alter a file.
pub fn expect_faithful_preview(file: Str) {
  files = files_in("store")
  previewed = run_command("store revise - --preview", input: file)
  expect files_in("store") == files

  revised = run_command("store revise -", input: file)
  last_line = if revised.exit_code == 0 { preview_line } else { "" }
  expect previewed == CommandResult { ..revised, stdout: revised.stdout + last_line }
}

// Each of them works on the family's store.
pub const lookups: List<Text> = ["cluster will", "chain will passenger"]

pub const whole_log_commands: List<Text> = [
  "same a b -s x", "different c d -s x", "import -", "withdraw 1", "seal", "rebuild", "verify",
  "history", "revise -", "revise - --preview", "restore 1",
]

pub const every_command: List<Text> = lookups + whole_log_commands

const how_to_mend = "Keep a copy of it. Then write a backup over its start, which keeps the later "
  + "changes unless bytes were lost or inserted: dd if=BACKUP of=STORE/claims.log conv=notrunc"

pub fn damaged_at(change: Int) -> CommandResult {
  failure(3, "idlinks: claims.log is damaged at change {change}. {how_to_mend}")
}

pub const distrust =
  "claims.log has an unfinished write, so changes may have been lost. A backup like "
    + "this shouldn't be trusted. If a command was interrupted, rebuild clears it"
