// Fills the built server with connections, and checks what the next client is told.
import exec
import net
import settings
import streams
import tasks

// The server is given this many file descriptors, so it has room for fewer connections.
const max_files = 64

// Sends a line, and returns the reply.
fn ask(socket: net.Conn, line: Str) -> Text {
  var lines = streams.LineReader.new(1000)
  socket.add("{line}\n".bytes)
  if not socket.next_line(edit lines) { panic("no reply to {line}") }
  lines.line().utf8_lossy()
}

fn fill_up(port: net.Port) {
  var clients = List<net.Conn>()
  loop {
    socket = net.connect("127.0.0.1", port)
    reply = ask(socket, "FEED r{clients.size} 18 40 10")
    if reply == "ERR busy" { break }
    if reply != "OK ahead={clients.size}" { panic("the reply to a FEED was {reply}") }
    clients.push(socket)
    if clients.size >= max_files { panic("the server never said that it was busy") }
  }

  // Those who were there first are still served, and the refused rack wasn't taken.
  refused = "r{clients.size}"
  if clients.is_empty() { panic("the server had no room at all") }
  for socket in clients {
    if ask(socket, "RACK {refused}") != "ERR unknown_rack" { panic("a refused rack was taken") }
  }

  // Trying again works once there's room.
  clients.clear()
  for _ in 0..100 {
    if ask(net.connect("127.0.0.1", port), "FEED {refused} 18 40 10").starts_with("OK ") { return }
    _ = tasks.sleep(100ms)
  }

  panic("the server stayed busy")
}

fn main() {
  program = Env.get("PROGRAM") else panic("PROGRAM isn't set")
  port = settings.port("PORT") else panic("PORT isn't set")
  script = "ulimit -n {max_files} && exec \"$0\" --listen 127.0.0.1:{port}"
  command = exec.any_program("sh", ["-c", script, copy Str(program)])
  :started(server) = exec.start(command, exec.Start { output: :pipe, error: :inherit })
    else panic("the server didn't start")
  if Exec.stream(server, :output)?.next() is none { panic("the server didn't start") }

  fill_up(port)
  if exec.stop(server, :term, 10s) is not :exited(0) { panic("the server didn't stop cleanly") }
}
