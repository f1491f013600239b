// [TOKENS=NAME:TOKEN,…] paced --listen HOST:PORT [--buffer BYTES]
//
// A broker that paces each stream by its publisher's rule. README.md describes the protocol.
must only panic explicitly

import cli
import net
import tasks
import server/config
import server/listener
import ./audience { Audience }
import ./broker { Broker }
import ./memory
import ./publishing
import ./reading
import ./sizes { ByteCount }
import ./stream
import ./talk

data Options is cli.Cli {
  listen: net.Address,          // where clients connect
  buffer: ByteCount = 1 << 20,  // how many bytes a reader may lag before it skips ahead
}

// This makes the claims about a connection cover all that's done to the streams.
claim never uses Broker except [talk.handle_connection]

// And all that's written to a client.
claim never uses network.io except [listener.serve, talk.handle_connection, talk.send_goodbye]

// Only a publisher's connection can open, add to, end or cut a stream.
claim never uses Broker.open except [publishing.serve]
claim never uses Broker.append except [publishing.serve]
claim never uses Broker.mark_end except [publishing.serve]
claim never uses Broker.close except [publishing.serve]

// Only a reader's connection can give a receipt, or ask to skip.
claim never uses Broker.add_receipt except [reading.serve]
claim never uses Broker.skip except [reading.serve]
claim never uses stream.Stream.skip except [broker.Streams.skip]

// Nothing else counts a listener, or stops counting one.
claim never uses Audience except [talk.handle_connection]
claim never uses Audience.admit except [reading.serve]

// A reader is woken only by the function that's proved to leave those without news asleep.
claim never uses broker.wake_reader except [broker.wake_connections]

// The exit code is 2 for a bad option, and 1 for any other failure.
fn main() { run(talk.options) }

// Tests call this to get a small server. With no number of `streams`, it holds as many as fit.
fn run(options: listener.Options, streams: Size? = none) {
  Options { listen: address, buffer } = cli.read<Options>("paced")

  // `settings.has` would take an empty TOKENS for none, and so leave the server open to all.
  tokens = if Env.names().has("TOKENS") { config.tokens_from_env("TOKENS") } else { none }
  connections = Size.of(options.effective_max_connections()) else panic("a negative count")
  sizes = talk.sizes_for(buffer)
  for_connections =
    Size.of(i128(connections) * talk.connection_memory) else panic("the connections fit in memory")
  room = streams else memory.room_for_streams(sizes.tape_capacity(), for_connections)
  with Broker = broker.new(room), Audience = audience.new(connections) {
    has_listened = listener.serve(
      address.host,
      address.port,
      options,
      port => Console.line("listening on {address.line_with_port(port)}"),
      connection => talk.handle_connection(edit connection, sizes, tokens),
      talk.send_goodbye,
    )
    if not has_listened { tasks.quit(1) }
  }
}
