// The tests in scenes/ run the real server on a simulated network, disk and clock. There's a file
// for each subject. Only this one can name `main`, so they all start the server through it.
import server/scenarios
import ./scenes/helpers { manager_token }

pub fn with_server(scene: fn()) {
  scenarios.run(main, settings: ["MANAGER_TOKENS=mia:{manager_token}"], scene)
}
