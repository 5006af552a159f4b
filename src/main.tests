// Runs the real main on a simulated network and clock. The tests that do so are in scenes/, with a
// file for each subject.
import server/scenarios

pub fn with_server(rounds: Int = 4, turn_time: Duration = 60s, seed: Int = 3, scenario: fn()) {
  scenarios.run(
    main,
    settings: [
      "--listen",
      "127.0.0.1:8090",
      "--rounds",
      "{rounds}",
      "--turn-time",
      "{turn_time}",
      "--seed",
      "{seed}",
    ],
    scenario,
  )
}
