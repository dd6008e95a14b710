// Scenes of the server starting and stopping. A scene runs the real main on a simulated network and
// clock, and the rest are in src/scenes/.
import server/scenarios { checkpoint, send_sigterm }
import ./scenes/helpers { enter, receive }

with scenarios

pub fn with_server(scenario: fn()) {
  scenarios.run(main, settings: ["--listen", "127.0.0.1:8090"], scenario)
}

test "without a good address to listen on, the program names --listen and exits with 2" {
  arguments = each("", "--listen nonsense")
  scenarios.run(main, autostart: false, () => {
    outcome = scenarios.run_command(arguments)
    expect outcome.exit_code == 2 and outcome.stderr.contains("--listen")
    expect not (outcome.stdout + outcome.stderr).contains("listening on")
  })
}

test "on a port that's in use, the program exits with 1" {
  with_server(() => {
    outcome = scenarios.run_command("--listen 127.0.0.1:8090")
    expect outcome.exit_code == 1
    expect not (outcome.stdout + outcome.stderr).contains("listening on")
  })
}

test "a shutdown says goodbye, and doesn't wait for an idle client" {
  with_server(() => {
    enter("ann")
    since = checkpoint()
    send_sigterm()
    expect since.exit_codes() == [0]
    expect checkpoint().at - since.at < 1000
    expect receive("ann") == "The hall is closing. Goodbye.\n"
  })
}
