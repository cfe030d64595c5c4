// What the scripts in this folder share: starting the built relay, and signing in to it.
import exec
import net
import settings
import server/listener { Connection }

const makers: [Literal] = [
  "maker0:token-of-maker-0",
  "maker1:token-of-maker-1",
  "maker2:token-of-maker-2",
  "maker3:token-of-maker-3",
  "maker4:token-of-maker-4",
  "maker5:token-of-maker-5",
  "maker6:token-of-maker-6",
  "maker7:token-of-maker-7",
  "maker8:token-of-maker-8",
]

// Starts the relay with 64 features and any `extra` arguments, and stops it after `script`.
pub fn with_relay<E>(extra: [Text] = [], script: fn(net.Port) fails E) {
  program = Env.get("PROGRAM") else panic("PROGRAM isn't set")
  port = settings.port("PORT") else panic("PORT isn't set")
  arguments = ["--listen", "127.0.0.1:{port}", "--features", feature_list(64)] + extra
  var tokens: Setting = "{makers[0]}"
  for maker in makers[1..] { tokens = "{tokens},{maker}" }
  start = exec.Start {
    output: :pipe,
    error: :inherit,
    settings: [exec.EnvVar { name: "MAKERS", value: tokens }],
  }

  :started(relay) =
    exec.start(exec.any_program(program, arguments), start) else panic("the relay didn't start")
  if Exec.stream(relay, :output)?.next() is none { panic("the relay didn't start") }

  script(port)
  if exec.stop(relay, :term, 10s) is not :exited(0) { panic("the relay didn't stop cleanly") }
}

// Returns the relay's first `count` features.
pub fn feature_list(count: Size) -> Text { List.filled_by(count, i => "f{i}").join(",") }

// Makers are numbered from 0. The connection waits for `patience` at most for each line.
pub fn sign_in(socket: net.Conn, maker: Int, patience: Duration) -> Connection {
  var connection = listener.wrap_outgoing(socket.id(), patience)
  connection.send("LOGIN token-of-maker-{maker}\n")
  if connection.read_line(1_000) != "OK maker{maker}" { panic("a maker couldn't sign in") }
  connection
}
