// Numbers the connections to both ports from one count, and knows them by their sockets.
must only panic explicitly

import net
import ./followers { RoverId }
import ./seat { StationId }

pub type Roster {
  pub readonly count: Size = 0,
  pub readonly rovers: Map<RoverId, net.ConnId> = Map(),

  // The connections that the base port has accepted, and whose handlers haven't started.
  pub readonly arrivals: Map<net.ConnId, StationId> = Map(),
}
  claim every socket, station in @arrivals {
    station <= @count and every other, number in @arrivals { other == socket or number != station }
  }

pub fn Roster.new() -> Roster { Roster {} }

fn Roster.new_number(edit self) -> Size {
  // No two connections get the same number, so no station can pass for another.
  claim result == old @count + 1
  claim identical(self, Roster { ..old self, count: result })

  @count += 1
  @count
}

// Numbers a connection as it's accepted, since a full listener starts handlers in any order.
pub fn Roster.add_arrival(edit self, socket: net.ConnId) {
  claim identical(self, Roster { ..old self, arrivals: @arrivals, count: old @count + 1 })
  claim every waiting, station in @arrivals {
    if waiting == socket { station == @count } else { (old @arrivals).get(waiting) == station }
  }

  // The listener doesn't tell of every connection that it turns away.
  @arrivals.retain((waiting, _) => Net.is_open(waiting))
  @arrivals[socket] = @new_number()
}

pub fn Roster.take_arrival(edit self, socket: net.ConnId) -> StationId? {
  claim identical(self, Roster { ..old self, arrivals: @arrivals })

  @arrivals.swap_remove(socket)
}

pub fn Roster.add_rover(edit self, socket: net.ConnId) -> RoverId {
  claim identical(self, Roster { ..old self, rovers: @rovers, count: result })

  rover = @new_number()
  @rovers[rover] = socket
  rover
}

pub fn Roster.remove_rover(edit self, rover: RoverId) {
  claim identical(self, Roster { ..old self, rovers: @rovers })

  @rovers.swap_remove(rover)
}
