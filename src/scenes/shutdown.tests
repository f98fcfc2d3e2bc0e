// What SIGTERM waits for, and what it doesn't. test/shutdown.stet has what needs real sockets.
import tasks
import server/scenarios { checkpoint, send_sigterm, wait }
import ../samples { good_frames, long_stream, numbered, stream_of }
import ./steps {
  connect_to_base, greeting_flags, is_closed, join, join_and_stall, receive, resume, send, visit,
  with_crowd, with_relay,
}

with scenarios

test "a shutdown doesn't wait for idle connections" {
  with_relay(() => {
    ann = join()
    _base = connect_to_base()
    wait(10ms)
    since = checkpoint()
    send_sigterm()
    expect since.exit_codes() == [0]
    expect checkpoint().at - since.at < 1500
    expect is_closed(ann)
  })
}

test "a shutdown begins no more frames, and doesn't wait over four seconds for a stalled rover" {
  with_relay(() => {
    slow = join()
    _stalled = join()
    frames = List.filled_by(80, number => numbered(number, 1024))
    base = connect_to_base()
    for bytes in frames { send(base, bytes) }
    since = checkpoint()
    (_, got) = tasks.all(send_sigterm, () => {
      wait(3s)
      receive(slow)
    })

    // 64 of them fill the connection, and one is being written.
    expect got == frames[..65].join([])
    expect since.exit_codes() == [0]
    expect checkpoint().at - since.at <= 4000
  })
}

test "a shutdown lets a slow rover finish the frames that it has begun" {
  with_relay(() => {
    slow = join()
    base = connect_to_base()
    for burst in long_stream().chunks(50) { send(base, burst.join([])) }
    (_, (got, was_closed)) = tasks.all(send_sigterm, () => {
      wait(1s)
      (receive(slow), is_closed(slow))
    })

    expect was_closed
    expect got.size > 64 << 10
    expect good_frames(got).join([]) == got
  })
}

test "a shutdown may end an epoch early, but only between frames" {
  room = each(0, 100)
  with_relay("--max-age-ms 60000", () => {
    station = connect_to_base()
    slow = join_and_stall(station, room)
    for number in 0..4 { send(station, numbered(number, 336), pause: 50ms) }

    since = checkpoint()
    (_, got) = tasks.all(send_sigterm, () => {
      wait(each(10ms, 3s))
      resume(slow, room)
    })

    expect got == if room == 0 { List<u8>() } else { numbered(0, 336) }
    expect since.exit_codes() == [0]
    expect checkpoint().at - since.at <= 4000
  })
}

test "a shutdown doesn't reset a rover that has had only its greeting" {
  with_relay(each(greeting_flags), () => {
    base = connect_to_base()
    send(base, numbered(1, kind: :position), pause: 300ms)
    rover = join()
    since = checkpoint()
    send_sigterm()
    expect since.was_logged("left: sent=1 lost=0 ")
    var bytes = List<u8>()
    expect Net.read(rover, edit bytes, 100) is :ok(_) and bytes == numbered(1, kind: :position)
    expect Net.read(rover, edit bytes, 100) is :closed
  })
}

test "a shutdown doesn't wait for a station that's in line behind a long lag" {
  with_relay(() => {
    _ = with_crowd(200, () => {
      visit(stream_of(List.filled_by(60, number => number), 1024))
      visit(numbered(1))
      wait(400ms)
      since = checkpoint()
      send_sigterm()
      expect since.exit_codes() == [0]
      expect checkpoint().at - since.at <= 4000
    })
  })
}
