// A plain model of the relay with `--max-age-ms 1500 --queue-bytes 5000`. It forgets nothing, and
// shares no code with the relay.
import tasks
import server/scenarios { checkpoint, send_sigterm }
import ../samples { good_frames, numbered }
import ./steps { connect_to_base, join, join_and_stall, receive, with_relay }

with scenarios

data ModelEpoch { frames: List<List<u8>>, first_ms: Int, last_ms: Int, connection: Int }

data ModelRover {
  greeting: List<u8> = [],
  next: Int,  // The first epoch that it has neither begun nor skipped.
  begun: List<Int> = [],
  lost: Int = 0,
  room: Int,  // What its connection had room for, plus all that it has read since.
}

fn ModelEpoch.size(self) -> Int { @frames.sum(bytes => bytes.size) }

fn model_add(edit all: List<ModelEpoch>, bytes: [u8], connection: Int, now_ms: Int) {
  begins = all.last() is not some(present)
    or now_ms - present.last_ms >= 200
    or now_ms - present.first_ms >= 1000
    or connection != present.connection
    or present.size() + bytes.size > 4096
  if begins {
    all.push(ModelEpoch { frames: [], first_ms: now_ms, last_ms: now_ms, connection })
  }

  all[all.size - 1].frames.push(bytes)
  all[all.size - 1].last_ms = now_ms
}

fn ModelRover.advance(edit self, all: [ModelEpoch], now_ms: Int) {
  while @next < all.size and @greeting.size + @begun.sum(at => all[at].size()) < @room {
    if now_ms - all[@next].first_ms <= 1500 and all[@next..].sum(epoch => epoch.size()) <= 5000 {
      @begun.push(@next)
    } else {
      @lost += all[@next].frames.size
    }

    @next += 1
  }
}

type BurstCount = Int where 1 <= it <= 3
type Ticks = Int where 1 <= it <= 25
type ReadSize = Int where 1 <= it <= 5000
type Reader = Int where 0 <= it <= 3

type EpochAction =
  | send_frames(count: BurstCount, is_large: Bool)
  | trickle(Ticks)
  | reconnect
  | pass(Ticks)
  | join
  | rover_reads(Reader, ReadSize)

type EpochActions = List<EpochAction> where it.size <= 30

fn EpochAction.ticks(self) -> Int {
  if self is :pass(ticks) | :trickle(ticks) { ticks } else { 1 }
}

test "whatever the pace of the station and the rovers, each gets the epochs that a plain model says" (
  actions: EpochActions,
) {
  set_time_limit(120s)
  (flag, greets) = each(("", false), ("--greet", true))
  with_relay("--max-age-ms 1500 --queue-bytes 5000 {flag}", () => {
    // Three rovers begin with little room, and any that join later have plenty.
    room = 100
    var station = connect_to_base(), sockets = List.filled_by(2, _ => join())
    sockets.push(join_and_stall(station, room))
    var rovers = List.filled(3, ModelRover { next: 0, room }), got = List.filled(3, List<u8>())
    var all = List<ModelEpoch>(), connection = 0, number = 0, now_ms = 0
    var latest = List<u8>(), latest_from = 0

    // No multiple of a 70 ms tick is close enough to a limit for a late task to matter.
    start = Clock.monotonic()
    for action in actions + [:pass(25)] {
      for _ in 0..action.ticks() {
        var sizes = List<Int>()
        match action {
          :send_frames(count, is_large) =>
            sizes = List.filled(count, if is_large { 1000 } else { 336 })
          :trickle(_) => sizes = [200]
          :reconnect => {
            station = connect_to_base()
            connection += 1
          }
          :pass(_) => {}
          :join => {
            sockets.push(join())
            is_replaced = all.last()?.connection != latest_from
            rovers.push(ModelRover {
              greeting: if greets and not is_replaced { latest } else { [] },
              next: all.size,
              room: 64 << 10,
            })

            got.push([])
          }
          :rover_reads(at, size) => if at < sockets.size {
            before = got[at].size
            _ = Net.read_some(sockets[at], edit got[at], min(size, 4096))
            rovers[at].room += got[at].size - before
          }
        }

        var frames = List<List<u8>>()
        for size in sizes {
          if number % 5 == 1 {
            latest = numbered(number, size, :position)
            latest_from = connection
            frames.push(latest)
          } else {
            frames.push(numbered(number, size))
          }

          number += 1
        }

        station.add(frames.join([]))
        for bytes in frames { model_add(edit all, bytes, connection, now_ms) }
        for edit rover in rovers { rover.advance(all, now_ms) }
        now_ms += 70
        _ = tasks.sleep(start + Duration.from_ms(now_ms) - Clock.monotonic())
      }
    }

    // All that's still waiting is too old by now.
    since = checkpoint()
    for at, edit rover in rovers {
      rover.room = Int.max_value()
      rover.advance(all, now_ms)
      got[at].extend(receive(sockets[at], silence: 10ms))
      filler = if at < 3 { (64 << 10) - room } else { 0 }
      expect got[at][filler..]
        == rover.greeting + rover.begun.flat_map(begun => all[begun].frames.join([]))
    }

    send_sigterm()
    totals =
      List.filled_by(rovers.size, at => "sent={good_frames(got[at]).size} lost={rovers[at].lost} ")
    for total in totals {
      expect since.log_lines().count(line => line.contains(total))
        == totals.count(other => other == total)
    }
  })
}
