// The state that all connections share.
//
// It's edited in place and not through shared_state, whose drafts would copy a stream's buffers at
// every change. A panic here would end the server, so every guard has to be proved.
must only panic explicitly

import tasks
import ./refusal { Refusal }

const max_streams = 1000

pub shared port Broker = Streams

// A stream's identity, which no later stream of the same name shares.
pub type StreamId = tasks.Notify

pub port type Streams { on_air: Map<Text, StreamId> = Map() }

pub fn new() -> Streams { Streams {} }

// ## For publishers

pub fn Streams.open(edit self, name: Str) -> StreamId fails Refusal {
  if @on_air.has(name) { fail Refusal.stream_taken }
  if @on_air.size >= max_streams { fail Refusal.full }
  id = tasks.Notify.new()
  @on_air[name] = id
  id
}

// The publisher has gone, so its stream's name is free again.
pub fn Streams.close(edit self, id: StreamId) { @on_air.retain((_, each) => each != id) }
