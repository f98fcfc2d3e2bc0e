// These tests run the real main on a simulated network and clock.
import tasks
import server/scenarios { checkpoint, close, connect_to, send_sigterm, wait, write_bytes }
import ./samples {
  binding_request, client_hello, framed, good_frames, header, long_stream, noise_of, numbered,
  numbers_in, station_position, stream_of,
}

with scenarios

const addresses: List<Text> = ["--base", "127.0.0.1:7000", "--rovers", "127.0.0.1:8090"]

// Starts the relay, where the connections named "base" and "other base" go to the base port.
fn with_relay(queue_bytes: Int = 32_768, scenario: fn()) {
  words = addresses + ["--queue-bytes", "{queue_bytes}"]
  scenarios.run(main, settings: words.map(word => word[..]), () => {
    for station in ["base", "other base"] { connect_to(station, 7000) }
    scenario()
  })
}

// Sends bytes on the named connection, and lets a moment pass.
fn send(connection: Str, bytes: [u8]) {
  expect write_bytes(connection, bytes, 10ms).bytes().is_empty()
}

fn join(rover: Str) { send(rover, []) }

fn receive(rover: Str) -> List<u8> { write_bytes(rover, [], 10ms).bytes() }

fn is_closed(connection: Str) -> Bool { write_bytes(connection, [], 10ms).is_closed() }

// Reads from a plain socket, which unlike a named connection can be read a little at a time, or
// closed on one side. Returns none if the relay has closed it.
fn read_from(socket: net.Conn, max_bytes: Int = 65_536) -> List<u8>? {
  var bytes = List<u8>()
  outcome = tasks.limit_waits(10ms, () => Net.read(socket, edit bytes, max_bytes))
  if outcome is :ok(_) | :timed_out { bytes } else { none }
}

// A scene connects to see that the relay has started, and those connections count as rovers. Call
// this first if their lines in the log could be mistaken for the test's own.
fn outlast_probes() { wait(2m) }

test "a full rovers' port turns newcomers away, and its silent rovers keep their places" {
  // The real limit comes from the machine, so this is main with room for only three rovers.
  options = listener.Options { ..rover.options, max_connections: 3 }
  scenarios.run(
    () => {
      flags = cli.read<Options>("relay") catch _ { panic("bad flags") }
      with Hub = hub.State(flags.queue_bytes) {
        _ = tasks.all(() => serve_base(flags.base), () => serve_rovers(flags.rovers, options))
      }

      0
    },
    settings: addresses.map(word => word[..]),
    () => {
      connect_to("base", 7000)
      outlast_probes()
      for name in ["ann", "bob", "cy"] { join(name) }
      wait(5m)
      expect write_bytes("late", [], 1s).is_closed()
      send("base", station_position())
      for name in ["ann", "bob", "cy"] { expect receive(name) == station_position() }

      close("ann")
      close("base")
      wait(62s)
      join("later")
      send("base", station_position())
      expect receive("later") == station_position()
    },
  )
}

test "a queue too small for a batch is refused" {
  scenarios.run(main, autostart: false, () => {
    expect scenarios.run_command("{addresses.join(" ")} --queue-bytes 4095").exit_code == 2
  })
}

test "a base port that can't be opened ends the relay" {
  with_relay(() => {
    second = scenarios.run_command("--base 127.0.0.1:7000 --rovers 127.0.0.1:7001")
    expect second.exit_code == 1
    expect second.stderr.contains("can't listen on port 7000: the address is already in use")
  })
}

type ReadSize = Int where 1 <= it <= 5000

// Starts the relay with these options, which include an age limit.
fn with_age_limit(flags: Str = "--max-age-ms 1500", scenario: fn()) { with_flags(flags, scenario) }

fn with_flags(flags: Str, scenario: fn()) {
  scenarios.run(main, settings: addresses.map(word => word[..]) + flags.words().list(), () => {
    for station in ["base", "other base"] { connect_to(station, 7000) }
    outlast_probes()
    scenario()
  })
}

// Returns at once with all that a plain socket has been sent.
fn take_input(socket: net.Conn) -> List<u8> {
  var bytes = List<u8>()
  while Net.read_some(socket, edit bytes, 65_536) is :ok(count) and count > 0 {}
  bytes
}

// Unlike a named connection, a plain socket doesn't wait for a reply, so a test can keep time.
fn connect_station() -> net.Conn { net.connect("127.0.0.1", 7000) }

fn connect_rover() -> net.Conn {
  socket = net.connect("127.0.0.1", 8090)
  _ = tasks.sleep(10ms)
  socket
}

fn sleep(duration: Duration) { _ = tasks.sleep(duration) }

test "a bad age limit or gap is refused, and so is a gap with no age limit" {
  flags = each(
    "--max-age-ms 99",
    "--max-age-ms 60001",
    "--max-age-ms 1.5",
    "--epoch-gap-ms 50",
    "--epoch-gap-ms 200",
    "--max-age-ms 1500 --epoch-gap-ms 9",
    "--max-age-ms 1500 --epoch-gap-ms 1001",
  )
  scenarios.run(main, autostart: false, () => {
    outcome = scenarios.run_command("{addresses.join(" ")} {flags}")
    expect outcome.exit_code == 2 and outcome.stderr.contains("-ms")
  })
}

test "the least and the greatest age limit and gap are accepted" {
  with_age_limit("--max-age-ms {each(100, 60_000)} --epoch-gap-ms {each(10, 1000)}", () => {
    join("ann")
    send("base", station_position())
    expect receive("ann") == station_position()
  })
}

// Joins, and then reads nothing while frames fill all but `room` bytes of the 64 KB that a
// simulated connection holds. The next frame begins an epoch.
fn connect_stalled_rover(station: net.Conn, room: Int) -> net.Conn {
  rover = connect_rover()
  station.add(stream_of(List.filled(63, 999), 1024) + numbered(999, 1024 - room))
  sleep(1s)
  rover
}

// A plain model of the relay with `--max-age-ms 1500 --queue-bytes 5000`. It forgets nothing.
data ModelEpoch { frames: List<List<u8>>, first_ms: Int, last_ms: Int, connection: Int }

data ModelRover {
  greeting: List<u8> = [],
  next: Int,  // The first epoch that it has neither begun nor skipped.
  begun: List<Int> = [],
  lost: Int = 0,
  room: Int,  // What its connection had room for, plus all that it has read since.
}

fn ModelEpoch.size(self) -> Int { @frames.sum(bytes => bytes.size) }

fn model_add(edit all: List<ModelEpoch>, bytes: [u8], connection: Int, now_ms: Int) {
  begins = all.last() is not some(present)
    or now_ms - present.last_ms >= 200
    or now_ms - present.first_ms >= 1000
    or connection != present.connection
    or present.size() + bytes.size > 4096
  if begins {
    all.push(ModelEpoch { frames: [], first_ms: now_ms, last_ms: now_ms, connection })
  }

  all[all.size - 1].frames.push(bytes)
  all[all.size - 1].last_ms = now_ms
}

fn ModelRover.advance(edit self, all: [ModelEpoch], now_ms: Int) {
  while @next < all.size and @greeting.size + @begun.sum(at => all[at].size()) < @room {
    if now_ms - all[@next].first_ms <= 1500 and all[@next..].sum(epoch => epoch.size()) <= 5000 {
      @begun.push(@next)
    } else {
      @lost += all[@next].frames.size
    }

    @next += 1
  }
}

type BurstCount = Int where 1 <= it <= 3
type Ticks = Int where 1 <= it <= 25
type Reader = Int where 0 <= it <= 3

type EpochAction =
  | send_frames(count: BurstCount, is_large: Bool)
  | trickle(Ticks)
  | reconnect
  | pass(Ticks)
  | join
  | rover_reads(Reader, ReadSize)

type EpochActions = List<EpochAction> where it.size <= 30

fn EpochAction.ticks(self) -> Int {
  if self is :pass(ticks) | :trickle(ticks) { ticks } else { 1 }
}

test "whatever the pace of the station and the rovers, each gets the epochs that a plain model says" (
  actions: EpochActions,
) {
  set_time_limit(120s)
  (flag, greets) = each(("", false), ("--greet", true))
  with_age_limit("--max-age-ms 1500 --queue-bytes 5000 {flag}", () => {
    // Three rovers begin with little room, and any that join later have plenty.
    room = 100
    var station = connect_station(), sockets = List.filled_by(2, _ => connect_rover())
    sockets.push(connect_stalled_rover(station, room))
    var rovers = List.filled(3, ModelRover { next: 0, room }), got = List.filled(3, List<u8>())
    var all = List<ModelEpoch>(), connection = 0, number = 0, now_ms = 0
    var latest = List<u8>(), latest_from = 0

    // No multiple of a 70 ms tick is close enough to a limit for a late task to matter.
    start = Clock.monotonic()
    for action in actions + [:pass(25)] {
      for _ in 0..action.ticks() {
        var sizes = List<Int>()
        match action {
          :send_frames(count, is_large) =>
            sizes = List.filled(count, if is_large { 1000 } else { 336 })
          :trickle(_) => sizes = [200]
          :reconnect => {
            station = connect_station()
            connection += 1
          }
          :pass(_) => {}
          :join => {
            sockets.push(connect_rover())
            is_replaced = all.last()?.connection != latest_from
            rovers.push(ModelRover {
              greeting: if greets and not is_replaced { latest } else { [] },
              next: all.size,
              room: 64 << 10,
            })

            got.push([])
          }
          :rover_reads(at, size) => if at < sockets.size {
            before = got[at].size
            _ = Net.read_some(sockets[at], edit got[at], min(size, 4096))
            rovers[at].room += got[at].size - before
          }
        }

        var frames = List<List<u8>>()
        for size in sizes {
          if number % 5 == 1 {
            latest = numbered(number, size, :position)
            latest_from = connection
            frames.push(latest)
          } else {
            frames.push(numbered(number, size))
          }

          number += 1
        }

        station.add(frames.join([]))
        for bytes in frames { model_add(edit all, bytes, connection, now_ms) }
        for edit rover in rovers { rover.advance(all, now_ms) }
        now_ms += 70
        sleep(start + Duration.from_ms(now_ms) - Clock.monotonic())
      }
    }

    // All that's still waiting is too old by now.
    since = checkpoint()
    for at, edit rover in rovers {
      rover.room = Int.max_value()
      rover.advance(all, now_ms)
      while read_from(sockets[at]) is some(piece) and not piece.is_empty() { got[at].extend(piece) }
      filler = if at < 3 { (64 << 10) - room } else { 0 }
      expect got[at][filler..]
        == rover.greeting + rover.begun.flat_map(begun => all[begun].frames.join([]))
    }

    send_sigterm()
    totals =
      List.filled_by(rovers.size, at => "sent={good_frames(got[at]).size} lost={rovers[at].lost} ")
    for total in totals {
      expect since.log_lines().count(line => line.contains(total))
        == totals.count(other => other == total)
    }
  })
}

// What a rover that joins now is sent at once.
fn greeting() -> List<u8> { take_input(connect_rover()) }
