// These tests run the real main on a simulated machine.
import json
import server/scenarios { CommandResult, run_command, write_file }
import ./sample

with scenarios

test "the clan's file is checked" {
  scenarios.run(main, autostart: false, files: [("clan.json", json.encode(sample.file()))], () => {
    expect run_command("clan.json") == CommandResult { stdout: "8 people in 3 branches\n" }
    write_file("clan.json", `{"title": "Chen", "branches": [], "people": []}`)
    expect run_command("clan.json") == CommandResult {
      exit_code: 2,
      stderr: "clanbook: can't use the clan's file: the old edition has nobody in it\n",
    }
  })
}
