// Without an age limit, a slow rover loses its oldest frames whole, and delays nobody.
import tasks
import server/scenarios { checkpoint, wait }
import ../samples { framed, good_frames, long_stream, numbered }
import ./steps { connect_to_base, join, receive, send, with_relay }

with scenarios

test "a stalled rover loses its oldest frames whole, and the others lose none" {
  queue_bytes = each(4096, 32_768)
  with_relay("--queue-bytes {queue_bytes}", () => {
    since = checkpoint()
    stalled = join()
    fast = join()
    frames = long_stream()
    base = connect_to_base()
    for burst in frames.chunks(50) {
      send(base, burst.join([]))
      expect receive(fast) == burst.join([])
    }

    Net.close(base)
    wait(5m)
    bytes = receive(stalled)
    got = good_frames(bytes)
    expect got.join([]) == bytes

    // It gets what was already on its way, and then as many of the newest as its queue holds.
    var gap = 0
    while got[gap] == frames[gap] { gap += 1 }
    kept = got.size - gap
    expect got[gap..] == frames.last_items(kept)
    expect frames.last_items(kept).join([]).size <= queue_bytes
    expect frames.last_items(kept + 1).join([]).size > queue_bytes
    expect since.was_logged("fell behind: lost={frames.size - got.size}")

    send(connect_to_base(), framed("caught up"))
    expect receive(stalled) == framed("caught up")
  })
}

test "by default, 32 KB may wait for a rover" {
  with_relay(() => {
    stalled = join()
    frames = List.filled_by(120, number => numbered(number, 1024))
    base = connect_to_base()
    for bytes in frames { send(base, bytes) }
    expect receive(stalled) == frames[..65].join([]) + frames.last_items(32).join([])
  })
}

test "a rover that falls behind gets full batches of the smallest frames, and each just once" {
  with_relay(() => {
    slow = join()
    frames = List.filled_by(15_000, number => framed(List.filled(number % 2, u8.wrap(number / 2))))
    stream = frames.join([])
    base = connect_to_base()
    for burst in stream.chunks(30_000) { send(base, burst) }
    expect receive(slow) == stream
  })
}

test "a rover that reads nothing for a quarter of an hour still gets the rest of its frame" {
  with_relay("--queue-bytes 4096", () => {
    stalled = join()
    frames = List.filled_by(100, number => numbered(number, 1000))
    base = connect_to_base()
    for bytes in frames { send(base, bytes) }
    wait(15m)

    // The connection holds 65 of them, and part of the next.
    expect receive(stalled) == frames[..66].join([]) + frames.last_items(4).join([])
  })
}

type StallMinutes = Int where 0 <= it <= 3000
type ReadSize = Int where 1 <= it <= 5000
type SlowReads = List<(StallMinutes, ReadSize)> where it.size <= 4

test "however slowly a rover reads, it gets whole frames in order" (reads: SlowReads) {
  with_relay(() => {
    slow = join(pause: 0s)
    frames = List.filled_by(150, number => numbered(number, 1000))
    base = connect_to_base()
    send(base, frames.join([]))
    var bytes = List<u8>()
    for (minutes, size) in reads {
      wait(1m * minutes)
      expect tasks.limit_waits(10ms, () => Net.read(slow, edit bytes, size)) is :ok(_) | :timed_out
    }

    bytes.extend(receive(slow))
    got = good_frames(bytes)
    expect got.join([]) == bytes
    expect got == frames.filter(sent => got.has(sent))
    expect got.last_items(32) == frames.last_items(32)
  })
}

test "a stalled rover's losses are logged when it leaves" {
  with_relay("--queue-bytes 4096", () => {
    stalled = join()
    since = checkpoint()

    // 64 of these fill the connection, one is being written, and four wait.
    base = connect_to_base()
    for number in 0..100 { send(base, numbered(number, 1024)) }
    wait(9m)
    expect not since.was_logged("lost=31")
    Net.close(stalled)
    wait(1s)
    expect since.was_logged("left: sent=64 lost=31")
  })
}
