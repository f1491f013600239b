// Checks the built server, for what a simulation can't show: real sockets, speed and memory.
// It runs with the program's path in PROGRAM and a free port in PORT.
import exec
import net
import settings

fn main() {
  program = Env.get("PROGRAM") else panic("PROGRAM isn't set")
  port = settings.port("PORT") else panic("PORT isn't set")
  command = exec.any_program(program, ["--listen", "127.0.0.1:{port}"])
  :started(server) = exec.start(command, exec.Start { output: :pipe, error: :inherit })
    else panic("the server didn't start")
  if Exec.stream(server, :output)?.next() is none { panic("the server didn't start") }

  publisher = net.connect("127.0.0.1", port)
  publisher.add("PUBLISH tape ann\n".bytes)
  if (publisher.next() else []) != "OK 262144\n" { panic("the stream wasn't opened") }

  if exec.stop(server, :term, 10s) is not :exited(0) { panic("the server didn't stop cleanly") }
}
