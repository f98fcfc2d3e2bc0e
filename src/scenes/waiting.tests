// How long a new connection waits for the seat, behind noise, good frames or a crowd of rovers.
import tasks
import server/scenarios { checkpoint, main_host, wait }
import ../samples { header, noise_of, numbered, numbers_in }
import ./steps {
  CrowdMs, connect_to_base, is_closed, join, receive, send, start_station, take_input, visit,
  visit_with_backlog, with_crowd, with_flood, with_relay,
}

with scenarios

test "an idle connection delays nothing, and may become the base station after a newer one" {
  opening = each(noise_of(10), List<u8>(), header(100))
  with_relay(() => {
    ann = join()
    base = connect_to_base()
    send(base, opening)
    wait(200ms)
    visit(numbered(1))
    expect numbers_in(receive(ann)) == [1]
    wait(1s)
    send(base, numbered(2) + noise_of(100))
    expect numbers_in(receive(ann)) == [2]
  })
}

test "an idle base station delays nothing, once it has had its ten seconds" {
  with_relay(() => {
    ann = join()
    base = connect_to_base()
    send(base, numbered(1))
    expect numbers_in(receive(ann)) == [1]
    wait(10s)
    visit(numbered(2))
    expect numbers_in(receive(ann)) == [2]
  })
}

test "catching up covers most of a megabyte, whether or not the older connection has the seat" {
  has_seat = each(false, true)
  noise_size = each(300_000, 900_000)
  with_relay(() => {
    ann = join()
    opening = if has_seat { numbered(0) } else { List<u8>() }
    visit_with_backlog([concat([opening, noise_of(noise_size), numbered(1)]), numbered(2)])
    wait(1s)
    expect numbers_in(receive(ann)) == if has_seat { [0, 1, 2] } else { [1, 2] }
  })
}

test "endless noise delays a new station's first frame by 0.3 s, and its later ones not at all" {
  with_relay(() => {
    ann = join()
    with_flood(() => {
      wait(1s)
      station = connect_to_base()
      station.add(numbered(1))
      wait(295ms)
      expect numbers_in(receive(ann)) == [1]
      wait(1s)
      station.add(numbered(2))
      expect numbers_in(receive(ann)) == [2]

      // Nor does it delay that station when it reconnects.
      Net.close(station)
      visit(numbered(3))
      expect numbers_in(receive(ann)) == [3]
    })
  })
}

// What a connection holds when it closes: up to 600 KB of frames, with or without a little noise
// after each. The last may be behind a false start.
data Load { size: LoadSize, is_noisy: Bool, has_false_start: Bool }

table LoadSize | count: Int {
  one_frame    | 1
  small        | 30
  largest      | 600
}

type Loads = List<Load> where 2 <= it.size <= 5

const numbered_kilobytes = List.filled_by(605, number => numbered(number, 1024))

test "however many rovers there are, all that a station sent before it reconnected goes out" (
  loads: Loads,
  crowd: CrowdMs,
) {
  set_time_limit(120s)
  var streams = List<List<u8>>(), expected = List<u8>()
  for at, load in loads {
    frames = numbered_kilobytes[at..at + load.size.count]
    var stream = List<u8>()
    for number, bytes in frames {
      // This claims more than the one frame behind it.
      if load.has_false_start and number == frames.size - 1 {
        stream.extend(bytes + header(1023) + numbered(at))
        expected.extend(bytes + numbered(at))
      } else {
        stream.extend(bytes + noise_of(if load.is_noisy { 80 } else { 0 }))
        expected.extend(bytes)
      }
    }

    streams.push(stream)
  }

  with_relay(() => {
    since = checkpoint()
    got = with_crowd(crowd, () => {
      visit_with_backlog(streams)
      wait(1s + 300ms * crowd)
    })

    expect not since.was_logged("refused")
    expect got.size == expected.size and got == expected
  })
}

test "however many rovers there are and whatever the base station sends, a second one is refused" (
  crowd: CrowdMs,
) {
  set_time_limit(120s)

  // The first sends these bytes over and over. The second is refused within half a second, and so
  // many turns of the crowd.
  (bytes, pause, turns) = each(
    (numbered(1), 50ms, 8),
    (noise_of(1000), 0s, 0),
    (noise_of(1000) + numbered(1), 0s, 1000),
    (numbered(1, 1000), 0s, 1000),
  )
  with_relay(() => {
    first = connect_to_base()
    got = with_crowd(
      crowd,
      () => tasks.cancel_when(
        () => {
          wait(1s)
          second = connect_to_base()
          second.add(numbered(2))
          expect tasks.limit_waits(500ms + 1ms * crowd * turns, () => Net.wait_for_close(second))
            is :closed
        },
        () => {
          first.add(numbered(1))
          while Net.write(first, bytes) is :sent { _ = tasks.sleep(pause) }
        },
      ),
    )
    expect not got.is_empty() and not got.contains(numbered(2))
  })
}

test "noise costs a reconnecting station no more than 0.3 s, on top of the good frames' time" {
  frames = numbered_kilobytes[..30].join([])
  with_relay(() => {
    got = with_crowd(100, () => with_flood(() => {
      visit(frames)
      visit(numbered(1))

      // There are eleven reads of frames, and a handover.
      wait(100ms * 11 + 350ms)
    }))

    expect got == frames + numbered(1)
  })
}

test "a second station that waits behind the first and endless noise is refused within 0.45 s" {
  with_relay(() => {
    rover = join()
    with_flood(() => {
      wait(500ms)
      first = connect_to_base()
      send(first, numbered(1))
      since = checkpoint()
      second = connect_to_base()
      second.add(numbered(2))
      expect is_closed(second, 450ms)
      expect since.was_logged("refused, since another is sending")
      expect not is_closed(first, 1s)
      expect receive(rover) == numbered(1)
    })
  })
}

// A frame behind a false start goes out as its station leaves. The hold-up stands in for a crowd
// that takes longer over that frame than the last visit may wait for the one before it.
test "the time that a leaving station's last frames take doesn't count toward another's wait" {
  with_relay(() => {
    rover = join()
    leaver = start_station(numbered(1))
    send(leaver, header(1023) + numbered(2))
    _ = tasks.all(
      () => visit_with_backlog([noise_of(300_000) + numbered(3), numbered(4)]),
      () => {
        wait(10ms)
        Net.close(leaver)
        _ = tasks.sleep(1ms)
        expect numbers_in(take_input(rover)) == [1, 2]
        main_host().pause(400ms)
      },
    )

    wait(1s)
    expect numbers_in(receive(rover)) == [3, 4]
  })
}
