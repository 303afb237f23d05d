// Runs the real main on a simulated network, disk and clock, for the tests in tests/.
import server/scenarios { start, write_file }
import ./tests/backyard { at, evening }
import ./tests/clients { set_clock }

pub fn with_server(scenario: fn()) {
  with_saved_data([], () => {
    start([])
    scenario()
  })
}

// These files are in the data folder, and the scenario has to start the server itself.
pub fn with_saved_data(files: [(Str, [u8])], scenario: fn()) {
  scenarios.run(main, autostart: false, settings: ["--port", "8090"], () => {
    for (name, bytes) in files { write_file("data/{name}", bytes) }
    set_clock(at(evening))
    scenario()
  })
}
