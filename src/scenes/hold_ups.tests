// The base station keeps its seat when the relay itself is held up, and is slow to read it.
import tasks
import server/scenarios { main_host, wait }
import ../samples { framed, noise_of, numbered }
import ./steps {
  connect_to_base, join, receive, send, start_station, take_input, visit, with_relay,
}

with scenarios

test "a base station doesn't lose its seat just because the relay was slow to read it" {
  with_relay(() => {
    ann = join()
    other = connect_to_base()
    wait(10ms)
    base = connect_to_base()
    send(base, framed("first"))
    main_host().pause(11s)
    send(other, framed("second"))
    wait(5s)
    send(base, framed("first again"))
    wait(7s)
    expect receive(ann) == framed("first") + framed("first again")
  })
}

// What the base station does while the relay is held up and a second station is asking for the
// seat.
data Unread { seconds: Int, noise_size: Int, frame_count: Int, leaves: Bool }
  where 1 <= seconds <= 50 and 0 <= noise_size <= 30_000 and 1 <= frame_count <= 150

test "the seat goes by what its holder has sent, even if that's still unread" (unread: Unread) {
  with_relay(() => {
    ann = join()
    other = connect_to_base()
    wait(10ms)
    base = connect_to_base()
    send(base, framed("first"))
    main_host().pause(1s * unread.seconds)
    send(other, framed("second"))
    frames = List.filled_by(unread.frame_count, number => numbered(number, 200)).join([])
    send(base, List.filled(unread.noise_size, u8(0)) + frames)
    if unread.leaves { Net.close(base) }
    wait(1s * unread.seconds + 1s)

    successor = if unread.leaves { framed("second") } else { List<u8>() }
    expect receive(ann) == framed("first") + frames + successor
  })
}

test "a base station keeps its seat if the relay is held up while it decides about another" {
  with_relay(() => {
    ann = join()
    base = connect_to_base()
    send(base, framed("first"))
    other = connect_to_base()
    send(other, framed("second"))
    main_host().pause(11s)
    wait(5s)
    send(base, noise_of(4000) + framed("first again"))
    wait(7s)
    expect receive(ann) == framed("first") + framed("first again")
  })
}

type PauseStartMs = Int where 0 <= it <= 250

test "a hold-up that begins during the catching up changes nothing" (
  unread: Unread,
  start: PauseStartMs,
) {
  with_relay(() => {
    ann = join()
    base = connect_to_base()
    send(base, framed("first"))
    visit(framed("second"))
    wait(1ms * start)
    main_host().pause(1s * unread.seconds)
    frames = List.filled_by(unread.frame_count, number => numbered(number, 200)).join([])
    send(base, noise_of(unread.noise_size) + frames)
    if unread.leaves { Net.close(base) }
    wait(1s * unread.seconds + 1s)

    successor = if unread.leaves { framed("second") } else { List<u8>() }
    expect receive(ann) == framed("first") + frames + successor
  })
}

test "a base station keeps its seat if the relay is held up just as it has forwarded a frame" {
  with_relay(() => {
    first = start_station(numbered(1))
    rover = join()
    visit(numbered(9))
    wait(290ms)
    first.add(concat([numbered(2), noise_of(60_000), numbered(3)]))
    expect tasks.limit_waits(10ms, () => rover.next()) == numbered(2)
    main_host().pause(11s)
    wait(12s)
    expect take_input(rover) == numbered(3)
  })
}
