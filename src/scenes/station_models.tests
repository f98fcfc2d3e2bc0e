// Plain models of who is the base station and what the greeting is, which share no code with the
// relay.
import net
import server/scenarios { checkpoint, wait }
import ../samples { header, numbered, station_position }
import ./steps { connect_to_base, greeting, is_closed, join, receive, send, take_input, with_relay }

with scenarios

type Side = Int where 0 <= it <= 1
type FrameCount = Int where 1 <= it <= 150
type Damage = nothing | noise | bad_checksum | false_start

type Action =
  | send_frames(station: Side, count: FrameCount, behind: Damage, has_position: Bool)
  | station_leaves(Side)
  | rover_joins_or_leaves(Side)
  | pause

// Each action takes three seconds, so none of these lasts long enough for a station to time out.
type Actions = List<Action> where it.size <= 16

fn Damage.bytes(self) -> List<u8> {
  match self {
    :nothing => []
    :noise => copy "noise".bytes
    :bad_checksum => header(0) + [1, 2, 3]
    :false_start => header(1023)
  }
}

test "whatever stations and rovers do, each rover gets what a plain model says" (actions: Actions) {
  greets = each(false, true)
  with_relay(if greets { "--greet" } else { "" }, () => {
    var stations: List<net.Conn?> = [none, none], rovers: List<net.Conn?> = [join(), none]
    var holder: Side? = none, last_frame_second = 0, number = 0

    // The latest position among the frames that the last connection to be forwarded has sent since
    // any other's.
    var latest = List<u8>()

    // The step at which each station's connection was opened, and whether it has been forwarded.
    var opened: List<Int?> = [none, none], has_been_base = [false, false]
    start = checkpoint().at
    for step, action in actions {
      second = step * 3
      wait(Duration.from_ms(start + second * 1000 - checkpoint().at))
      var expected = List<u8>()
      match action {
        :send_frames(station, count, damage, has_position) => {
          var frames = if has_position { numbered(step, kind: :position) } else { List<u8>() }
          for at in 0..count { frames.extend(numbered(number + at, 10 + at % 7)) }
          number += count
          socket = stations[station].take() else connect_to_base()
          socket.add(damage.bytes() + frames)
          own_step = opened[station] else step
          opened[station] = own_step
          is_late =
            has_been_base[1 - station] and opened[1 - station] is some(newer) and newer > own_step
          is_refused = is_late
            or (holder is some(other) and other != station and second - last_frame_second < 10)
          expect is_closed(socket, 1s) == is_refused
          if is_refused {
            opened[station] = none
            has_been_base[station] = false
          } else {
            stations[station] = socket
            has_been_base[station] = true
            if holder != station { latest = [] }
            holder = station
            last_frame_second = second
            expected = frames
            if has_position { latest = numbered(step, kind: :position) }
          }
        }
        :station_leaves(station) => {
          socket = stations[station].take() else connect_to_base()
          send(socket, station_position()[..10])
          Net.close(socket)
          if holder == station { holder = none }
          opened[station] = none
          has_been_base[station] = false
        }
        :rover_joins_or_leaves(rover) => {
          if rovers[rover].take() is some(socket) {
            Net.close(socket)
          } else {
            socket = join(pause: 0s)
            expect receive(socket) == if greets { latest } else { List<u8>() }
            rovers[rover] = socket
          }
        }
        :pause => {}
      }

      for rover in rovers {
        if rover is some(socket) { expect receive(socket) == expected }
      }
    }
  })
}

// One of four connections, of which 0 is the oldest, sends a frame or leaves.
data Turn { connection: Int, act: TurnAct, is_after_lull: Bool } where 0 <= connection <= 3

type TurnAct = sends_position | sends_measurement | leaves

// Without a lull, these take less than the ten seconds that a base station may be quiet.
type Turns = List<Turn> where it.size <= 16

test "whichever connections send and leave, none follows a newer one that's still there" (
  turns: Turns,
) {
  with_relay("--greet", () => {
    rover = join()
    stations = List.filled_by(4, _ => connect_to_base())
    var connected = Set.of([0, 1, 2, 3]), forwarded = Set<Int>()
    var last: Int? = none, has_had_lull = false, latest = List<u8>()
    for number, turn in turns {
      if turn.is_after_lull {
        for station in stations { _ = Net.write(station, "still here") }
        wait(10s)
        has_had_lull = true
      }

      at = turn.connection
      if not connected.has(at) { continue }
      if turn.act is :leaves {
        Net.shutdown(stations[at])
        connected.swap_remove(at)
        wait(500ms)
        continue
      }

      bytes = if turn.act is :sends_position {
        numbered(number, kind: :position)
      } else {
        numbered(number)
      }

      send(stations[at], bytes, pause: 500ms)
      is_late = forwarded.any(other => other > at and connected.has(other))
      is_second = last is some(other) and other != at and connected.has(other) and not has_had_lull
      if is_late or is_second {
        expect is_closed(stations[at]) and take_input(rover).is_empty()
        connected.swap_remove(at)
      } else {
        expect not is_closed(stations[at]) and take_input(rover) == bytes
        if turn.act is :sends_position { latest = bytes } else if last != at { latest = [] }
        forwarded.add(at)
        last = at
        has_had_lull = false
      }

      expect greeting() == latest
    }
  })
}
