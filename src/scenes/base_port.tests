// Who keeps a place in the base port, and who is turned away.
import net
import server/scenarios { wait }
import ../samples { binding_request, client_hello, framed, good_frames, station_position }
import ./steps { connect_to_base, is_closed, join, receive, send, with_relay }

with scenarios

// Has each one that's still open send `noise` once a second, for eleven seconds.
fn chatter(strays: [net.Conn], noise: [u8]) {
  for _ in 0..11 {
    for stray in strays { _ = Net.write(stray, noise) }
    wait(1s)
  }
}

test "a base station that's silent for a minute is disconnected" {
  with_relay(() => {
    base = connect_to_base()
    send(base, station_position(), pause: 59s)
    expect not is_closed(base)
    wait(2s)
    expect is_closed(base)
  })
}

test "a web page can't post frames to the base port, and a request means nothing from a rover" {
  with_relay(() => {
    request = "POST / HTTP/1.1\r\nHost: relay\r\n\r\n"
    ann = join(pause: 0s)
    send(ann, request)
    page = connect_to_base()
    page.add(concat([request, framed("forged")]))
    expect is_closed(page)
    wait(2s)
    base = connect_to_base()
    send(base, framed("real"))
    expect receive(ann) == framed("real")
  })
}

test "a connection to the base port that begins as TLS or STUN is closed" {
  opening = each(client_hello, binding_request)
  with_relay(() => {
    ann = join()
    page = connect_to_base()
    page.add(opening + framed("forged"))
    expect is_closed(page)
    expect receive(ann).is_empty()
  })
}

test "the base port takes 16 connections, and a crowd there doesn't push the base station out" {
  with_relay(() => {
    ann = join()
    base = connect_to_base()
    send(base, framed("before"))
    strays = List.filled_by(16, _ => connect_to_base())
    for stray in strays { _ = Net.write(stray, "noise") }
    wait(10s)
    expect strays.count(stray => not is_closed(stray)) == 15

    // One leaves to make room for a newcomer, and the rest can stay.
    chatter(strays, "noise")
    expect strays.count(stray => not is_closed(stray)) == 14
    send(base, framed("after"))
    expect receive(ann) == framed("before") + framed("after")
  })
}

test "16 connections that keep sending noise don't keep the base station out" {
  with_relay(() => {
    ann = join()
    strays = List.filled_by(16, _ => connect_to_base())
    chatter(strays, "noise")
    base = connect_to_base()
    send(base, framed("real"), pause: 1s)
    expect receive(ann) == framed("real")
    expect strays.count(stray => is_closed(stray)) == 1
  })
}

test "16 connections that have sent noise and gone quiet don't keep the base station out" {
  with_relay(() => {
    ann = join()
    strays = List.filled_by(16, _ => connect_to_base())
    for stray in strays { stray.add("noise") }
    wait(6s)
    base = connect_to_base()
    send(base, framed("real"))
    expect receive(ann) == framed("real")
    expect strays.count(stray => is_closed(stray)) == 1
  })
}

test "a refused station gives up its place at once, even if it goes on sending" {
  with_relay(() => {
    base = connect_to_base()
    send(base, framed("first"))
    refused = List.filled_by(15, _ => connect_to_base())
    for _ in 0..10 {
      for station in refused { _ = Net.write(station, framed("second")) }
      wait(100ms)
    }

    newcomer = connect_to_base()
    expect not is_closed(newcomer)
    expect refused.all(station => is_closed(station))
  })
}

data Noise { bytes: List<u8>, zero_kb: Int }
  where good_frames(bytes + bytes).is_empty() and 0 <= zero_kb <= 8

test "a full base port makes room for the station, and never at its expense" (drawn: Noise) {
  set_time_limit(120s)
  noise = drawn.bytes + List.filled(drawn.zero_kb * 1024, u8(0))
  were_stations = each(false, true)
  with_relay(() => {
    var strays = List<net.Conn>()
    for _ in 0..16 {
      strays.push(connect_to_base())
      if were_stations {
        strays[strays.size - 1].add(framed("replaced"))
        for stray in strays { stray.add("x") }
        wait(11s)
      }
    }

    chatter(strays, noise)
    ann = join()
    base = connect_to_base()
    for _ in 0..3 {
      send(base, framed("real"), pause: 1s)
      expect receive(ann) == framed("real")

      send(base, noise, pause: 11s)
      strays.append(List.filled_by(20, _ => connect_to_base()))
      wait(1s)
    }
  })
}
