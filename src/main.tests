// These tests run the real main on a simulated network and clock.
import tasks
import server/scenarios { checkpoint, close, connect_to, send_sigterm, wait, write_bytes }
import ./samples {
  binding_request, client_hello, framed, good_frames, header, long_stream, noise_of, numbered,
  numbers_in, station_position, stream_of,
}

with scenarios

const addresses: List<Text> = ["--base", "127.0.0.1:7000", "--rovers", "127.0.0.1:8090"]

// Starts the relay, where the connections named "base" and "other base" go to the base port.
fn with_relay(queue_bytes: Int = 32_768, scenario: fn()) {
  words = addresses + ["--queue-bytes", "{queue_bytes}"]
  scenarios.run(main, settings: words.map(word => word[..]), () => {
    for station in ["base", "other base"] { connect_to(station, 7000) }
    scenario()
  })
}

// Sends bytes on the named connection, and lets a moment pass.
fn send(connection: Str, bytes: [u8]) {
  expect write_bytes(connection, bytes, 10ms).bytes().is_empty()
}

fn join(rover: Str) { send(rover, []) }

fn receive(rover: Str) -> List<u8> { write_bytes(rover, [], 10ms).bytes() }

fn is_closed(connection: Str) -> Bool { write_bytes(connection, [], 10ms).is_closed() }

// A scene connects to see that the relay has started, and those connections count as rovers. Call
// this first if their lines in the log could be mistaken for the test's own.
fn outlast_probes() { wait(2m) }

test "a full rovers' port turns newcomers away, and its silent rovers keep their places" {
  // The real limit comes from the machine, so this is main with room for only three rovers.
  options = listener.Options { ..rover.options, max_connections: 3 }
  scenarios.run(
    () => {
      flags = cli.read<Options>("relay") catch _ { panic("bad flags") }
      with Hub = hub.State(flags.queue_bytes) {
        _ = tasks.all(() => serve_base(flags.base), () => serve_rovers(flags.rovers, options))
      }

      0
    },
    settings: addresses.map(word => word[..]),
    () => {
      connect_to("base", 7000)
      outlast_probes()
      for name in ["ann", "bob", "cy"] { join(name) }
      wait(5m)
      expect write_bytes("late", [], 1s).is_closed()
      send("base", station_position())
      for name in ["ann", "bob", "cy"] { expect receive(name) == station_position() }

      close("ann")
      close("base")
      wait(62s)
      join("later")
      send("base", station_position())
      expect receive("later") == station_position()
    },
  )
}

test "a queue too small for a batch is refused" {
  scenarios.run(main, autostart: false, () => {
    expect scenarios.run_command("{addresses.join(" ")} --queue-bytes 4095").exit_code == 2
  })
}

test "a base port that can't be opened ends the relay" {
  with_relay(() => {
    second = scenarios.run_command("--base 127.0.0.1:7000 --rovers 127.0.0.1:7001")
    expect second.exit_code == 1
    expect second.stderr.contains("can't listen on port 7000: the address is already in use")
  })
}

// Starts the relay with these options, which include an age limit.
fn with_age_limit(flags: Str = "--max-age-ms 1500", scenario: fn()) { with_flags(flags, scenario) }

fn with_flags(flags: Str, scenario: fn()) {
  scenarios.run(main, settings: addresses.map(word => word[..]) + flags.words().list(), () => {
    for station in ["base", "other base"] { connect_to(station, 7000) }
    outlast_probes()
    scenario()
  })
}

test "a bad age limit or gap is refused, and so is a gap with no age limit" {
  flags = each(
    "--max-age-ms 99",
    "--max-age-ms 60001",
    "--max-age-ms 1.5",
    "--epoch-gap-ms 50",
    "--epoch-gap-ms 200",
    "--max-age-ms 1500 --epoch-gap-ms 9",
    "--max-age-ms 1500 --epoch-gap-ms 1001",
  )
  scenarios.run(main, autostart: false, () => {
    outcome = scenarios.run_command("{addresses.join(" ")} {flags}")
    expect outcome.exit_code == 2 and outcome.stderr.contains("-ms")
  })
}

test "the least and the greatest age limit and gap are accepted" {
  with_age_limit("--max-age-ms {each(100, 60_000)} --epoch-gap-ms {each(10, 1000)}", () => {
    join("ann")
    send("base", station_position())
    expect receive("ann") == station_position()
  })
}
