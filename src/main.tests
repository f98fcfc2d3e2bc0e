// These tests run the real main on a simulated network and clock.
import server/scenarios { checkpoint, close, wait, write_bytes }
import ./samples { framed }

with scenarios

fn with_relay(scenario: fn()) {
  scenarios.run(main, settings: ["--base", "127.0.0.1:8090"], scenario)
}

test "the base station's totals are logged when it leaves" {
  with_relay(() => {
    since = checkpoint()
    _ = write_bytes("base", concat([framed("one"), "noise", framed("two")]), 100ms)
    close("base")
    wait(1s)
    expect since.was_logged("2 frames, 5 corrupt bytes")
  })
}
