// The server for the tests in scenes/, which run the real main on a simulated network and clock.
import server/scenarios
import ./scenes/clients { token_of }

fn tokens_setting() -> Text {
  names: List<Text> = ["publisher", "archive", "east", "west", "guest"]
  "TOKENS={names.map(name => "{name}:{token_of(name)}").join(",")}"
}

// Leaves `--buffer` out, so that it's 1 MiB.
pub const default_buffer: Int? = none

// Runs a scenario beside a new server. `connections` and `streams` say how many it has room for.
pub fn with_server(
  buffer: Int? = 8,
  has_tokens: Bool = false,
  connections: Int? = none,
  streams: Size? = none,
  scenario: fn(),
) {
  var settings: List<Text> = ["--listen", "127.0.0.1:8090"]
  if buffer is some(bytes) { settings.append(["--buffer", "{bytes}"]) }
  if has_tokens { settings.push(tokens_setting()) }
  if connections is none and streams is none {
    return scenarios.run(main, settings: settings, scenario)
  }

  max_connections = connections else talk.options.max_connections
  options = listener.Options { ..talk.options, max_connections }
  scenarios.run(() => {
    run(options, streams) catch _ { return 1 }
    0
  }, settings: settings, scenario)
}
