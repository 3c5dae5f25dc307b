// How the scripts start, ask and stop the built server. With no main, this isn't a script itself.
import exec
import net
import settings
import streams
import unix

// Runs `work` on a new server, and checks that the server then stops cleanly. With `max_files`, the
// server is given only that many file descriptors.
pub fn with_server<E>(options: [Text], max_files: Int?, work: fn(net.Port) fails E) {
  port = settings.port("PORT") else panic("PORT isn't set")
  command = server_command(["--listen", "127.0.0.1:{port}"] + options, max_files)
  :started(server) = exec.start(command, exec.Start { output: :pipe, error: :inherit })
    else panic("the server didn't start")
  if Exec.stream(server, :output)?.next() is none { panic("the server didn't start") }

  work(port)

  // On Windows, :term is a kill.
  stopped = exec.stop(server, :term, 10s)
  if stopped is not :exited(0) and Process.system() is not :windows {
    panic("the server didn't stop cleanly")
  }
}

fn server_command(options: [Text], max_files: Int?) -> exec.Command {
  program = Env.get("PROGRAM") else panic("PROGRAM isn't set")
  limit = max_files else return exec.any_program(program, options)
  script = "ulimit -n {limit} && exec \"$0\" \"$@\""
  exec.any_program("sh", ["-c", script, copy Str(program)] + options)
}

pub type Client { socket: net.Conn, lines: streams.LineReader = streams.LineReader.new(1000) }

pub fn connect(port: net.Port) -> Client { Client { socket: net.connect("127.0.0.1", port) } }

// Sends a line, and returns the reply's first line, which has to begin with `expected`.
pub fn Client.ask(edit self, line: Str, expected: Str = "") -> Text {
  @send(line)
  @reply_to(line, expected)
}

// Sends one line or several, without waiting for a reply.
pub fn Client.send(edit self, lines: Str) { @socket.add("{lines}\n".bytes) }

pub fn Client.reply_to(edit self, line: Str, expected: Str) -> Text {
  if not @socket.next_line(edit @lines) { panic("no reply to {line}") }
  reply = @lines.line().utf8_lossy()
  if not reply.starts_with(expected) { panic("the reply to {line} was {reply}") }
  reply
}
