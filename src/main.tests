// The options, and the opening of the two ports. The scenes on other subjects are in scenes/.
import tasks
import server/scenarios { wait }
import ./samples { numbered, station_position }
import ./scenes/steps {
  addresses, connect_to_base, is_closed, join, outlast_probes, receive, send, with_relay,
}

with scenarios

test "a queue too small for a batch is refused, and so is one over 64 MB" {
  size = each(4095, 67_108_865)
  scenarios.run(main, autostart: false, () => {
    expect scenarios.run_command("{addresses} --queue-bytes {size}").exit_code == 2
  })
}

test "a queue of 64 MB is accepted" {
  with_relay("--queue-bytes 67108864", () => {
    ann = join()
    base = connect_to_base()
    send(base, numbered(1))
    expect receive(ann) == numbered(1)
  })
}

test "a bad age limit or gap is refused, and so is a gap with no age limit" {
  flags = each(
    "--max-age-ms 99",
    "--max-age-ms 60001",
    "--max-age-ms 1.5",
    "--epoch-gap-ms 50",
    "--epoch-gap-ms 200",
    "--max-age-ms 1500 --epoch-gap-ms 9",
    "--max-age-ms 1500 --epoch-gap-ms 1001",
  )
  scenarios.run(main, autostart: false, () => {
    outcome = scenarios.run_command("{addresses} {flags}")
    expect outcome.exit_code == 2 and outcome.stderr.contains("-ms")
  })
}

test "the least and the greatest age limit and gap are accepted" {
  with_relay("--max-age-ms {each(100, 60_000)} --epoch-gap-ms {each(10, 1000)}", () => {
    ann = join()
    base = connect_to_base()
    send(base, station_position())
    expect receive(ann) == station_position()
  })
}

test "a base port that can't be opened ends the relay" {
  with_relay(() => {
    second = scenarios.run_command("--base 127.0.0.1:7000 --rovers 127.0.0.1:7001")
    expect second.exit_code == 1
    expect second.stderr.contains("can't listen on port 7000: the address is already in use")
  })
}

test "a rovers' port that can't be opened ends the relay" {
  with_relay(() => {
    second = scenarios.run_command("--base 127.0.0.1:7001 --rovers 127.0.0.1:8090")
    expect second.exit_code == 1
    expect second.stderr.contains("can't listen on port 8090")
  })
}

test "a full rovers' port turns newcomers away, and its silent rovers keep their places" {
  // The real limit comes from the machine, so this is main with room for only three rovers.
  options = listener.Options { ..rover.options, max_connections: 3 }
  scenarios.run(
    () => {
      flags = cli.read<Options>("relay") catch _ { panic("bad flags") }
      with Hub = hub.State(flags.queue_bytes) {
        _ = tasks.all(() => serve_base(flags.base), () => serve_rovers(flags.rovers, options))
      }

      0
    },
    settings: addresses.words().list(),
    () => {
      outlast_probes()
      rovers = List.filled_by(3, _ => join())
      wait(5m)
      expect is_closed(join(pause: 0s), 1s)
      var base = connect_to_base()
      send(base, station_position())
      for listening in rovers { expect receive(listening) == station_position() }

      Net.close(rovers[0])
      Net.close(base)
      wait(62s)
      later = join()
      base = connect_to_base()
      send(base, station_position())
      expect receive(later) == station_position()
    },
  )
}
