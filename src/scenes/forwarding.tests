// Good frames reach every rover, in order and once.
import tasks
import server/scenarios { checkpoint, send_sigterm, wait }
import ../samples { framed, good_frames, numbered, station_position }
import ./steps { connect_to_base, join, receive, send, with_relay }

with scenarios

test "every rover gets the good frames, and nothing else" {
  with_relay(() => {
    ann = join()
    bob = join()
    var damaged = framed("damaged")
    damaged[5] ^= 1
    base = connect_to_base()
    send(base, concat(["noise", station_position(), damaged, framed("")]))
    expect receive(ann) == station_position() + framed("")
    expect receive(bob) == station_position() + framed("")
  })
}

test "a burst of small frames reaches a rover in order, and each just once" {
  frames = List.filled_by(each(2, 101, 306, 3000), number => numbered(number, 10))
  with_relay(() => {
    ann = join()
    base = connect_to_base()
    send(base, frames.join([]))
    expect receive(ann) == frames.join([])
    send(base, framed("next"))
    expect receive(ann) == framed("next")

    since = checkpoint()
    send_sigterm()
    expect since.was_logged("left: sent={frames.size + 1} lost=0 ")
    expect since.was_logged("left: frames={frames.size + 1} corrupt_bytes=0 ")
  })
}

test "a long burst is read at about 3 MB a second, and a fast rover loses none of it" {
  with_relay("--queue-bytes 4096", () => {
    ann = join()
    stream = List.filled_by(900, number => numbered(number, 1000)).join([])
    since = checkpoint()
    base = connect_to_base()
    _ = tasks.all(
      () => send(base, stream),
      () => {
        expect receive(ann) == stream

        // That returns 100 ms after the last byte.
        expect 280 <= checkpoint().at - since.at - 100 <= 350
      },
    )
  })
}

test "a rover that joins gets no old frames, and starts with a whole one" {
  with_relay(() => {
    base = connect_to_base()
    send(base, framed("old") + station_position()[..10])
    ann = join()
    send(base, station_position()[10..])
    expect receive(ann) == station_position()
  })
}

test "rovers outlast the base station, whose half frame is dropped" {
  with_relay(() => {
    ann = join()
    var base = connect_to_base()
    send(base, station_position()[..10])
    Net.close(base)
    wait(15m)
    base = connect_to_base()
    send(base, station_position()[10..] + framed("next"))
    expect receive(ann) == framed("next")
  })
}

test "rovers that read, join and leave at once don't disturb each other" {
  with_relay(() => {
    ann = join()
    bob = join()
    leaver = join()
    base = connect_to_base()
    frames = [framed("one"), framed("two"), framed("three")]
    (_, _, to_ann, to_bob, (joiner, to_joiner)) = simulate(
      only: [],
      () => tasks.all(
        () => {
          for piece in frames.join([]).chunks(11) { send(base, piece) }
        },
        () => Net.close(leaver),
        () => receive(ann),
        () => receive(bob),
        () => {
          rover = join(pause: 0s)
          got = receive(rover)
          (rover, got)
        },
      ),
    )

    wait(1s)
    expect to_ann + receive(ann) == frames.join([])
    expect to_bob + receive(bob) == frames.join([])
    late = to_joiner + receive(joiner)
    expect late == frames.last_items(good_frames(late).size).join([])
  })
}

test "corrupt bytes are logged, and so are the base station's totals when it leaves" {
  with_relay(() => {
    since = checkpoint()
    base = connect_to_base()
    send(base, concat([framed("one"), "noise", framed("two"), framed("cut")[..4]]))
    expect since.was_logged("sent corrupt bytes: skipped=5")
    Net.close(base)
    wait(1s)
    expect since.was_logged("left: frames=2 corrupt_bytes=9")
  })
}
