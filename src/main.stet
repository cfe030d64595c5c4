// MAKERS=NAME:TOKEN,… relay --listen HOST:PORT --features NAME,… [--test-timeout 10m]
//
// Pairs devices at an interoperability test event. README.md describes the protocol.
import cli
import net
import system
import tasks
import server/config
import server/listener
import server/rules
import server/saved_state
import ./devices
import ./features { max_features }
import ./lobby
import ./privacy
import ./protocol
import ./report
import ./session
import ./state { database, State }
import ./talk

// Names are looked up only to make a report, dial in a device or open a retest, and privacy.stet
// covers all three.
claim never uses State.registrations_of except [report.lines_for]
claim never uses State.find_maker except [report.lines_for, State.register, State.open_retest]

// A result is saved only in answer to a device's request, and never when a device leaves, is
// replaced or runs out of time. `session.answer` says which request.
claim never uses State.record except [session.answer]

// No other code ends a test, so none can announce a result that wasn't saved.
claim never uses lobby.Lobby.end_test except [
  session.announce,
  session.end_unsaved,
  lobby.Lobby.cut_short,
]

claim never uses session.announce except [session.conclude]

// No notice leaves until its change is over. Only these choose among partners, and each of their
// changes chooses one test at most.
claim never uses lobby.Lobby.best_test except [session.mark_ready, session.take_turns]

type Timeout = Duration where it >= 1s

data Options is cli.Cli {
  listen: net.Address,          // where devices and makers connect
  features: Text,               // the event's optional features, with commas between them
  test_timeout: Timeout = 10m,  // how long a test may go on without both verdicts
}

// The exit code is 2 for a bad setting, 3 if the data is in use, 4 if it's damaged, and 1 for any
// other failure.
fn main() {
  system.private_file_modes()  // so that this machine's other users can't read the results
  options = cli.read<Options>("relay")
  tokens = config.tokens_from_env("MAKERS")
  with saved_state.Store = database.open() {
    add_features(protocol.split_list(options.features))
    database.change(rules.no_caller(), (state, _) => state.recount())
    with lobby.Shared = lobby.new(database.state().last_test) {
      database.upkeep().run(() => serve(options, tokens))
    }
  }
}

fn add_features(names: [Str]) {
  if not names.all(name => devices.is_name(name)) {
    fail cli.invalid("relay", "--features takes names of letters, digits, '.', '_' and '-'")
  }

  saved = copy database.state().catalog
  catalog = saved.extended(names) else fail cli.invalid(
    "relay",
    "--features: an event has at most {max_features}, counting those from earlier starts",
  )
  if catalog != saved {
    database.change(rules.no_caller(), (state, _) => { state.catalog = catalog })
  }
}

fn serve(options: Options, tokens: config.Tokens) {
  address = options.listen
  catalog = copy database.state().catalog  // It changes only at a start.
  has_listened = listener.serve(
    address.host,
    address.port,
    talk.options,
    port => Console.line("listening on {address.line_with_port(port)}"),
    connection => talk.handle_connection(edit connection, tokens, catalog),
    talk.send_goodbye,
    background: () => session.watch_the_clock(options.test_timeout),
  )
  if not has_listened { tasks.quit(1) }
}
