// The listeners' share of the server's connections. A listener counts for as long as it's
// connected, which may be long after its stream has ended.
import net
import ./refusal { Refusal }

pub shared port Audience = Listeners

pub port type Listeners { connections: Size, sockets: Set<net.ConnKey> = Set() }
  // **Sharing.** At least half of the connections are left for publishers and named readers.
  claim 2 * @sockets.size <= @connections
  claim every method { @connections == old @connections }

pub fn new(connections: Size) -> Listeners { Listeners { connections } }

pub fn Listeners.admit(edit self, socket: net.ConnKey) fails Refusal {
  claim succeeds == (2 * (old @sockets.size + 1) <= @connections)
  claim every other: net.ConnKey {
    @sockets.has(other) == ((old @sockets).has(other) or (succeeds and other == socket))
  }

  if @sockets.size >= @connections / 2 { fail Refusal.full }
  @sockets.add(socket)
}

// This is a cleanup of every connection, so it may be repeated, or be for one that never counted.
pub fn Listeners.release(edit self, socket: net.ConnKey) {
  claim every other: net.ConnKey {
    @sockets.has(other) == (other != socket and (old @sockets).has(other))
  }

  @sockets.swap_remove(socket)
}
