// Handles one connection. A maker signs in, and may then ask for its report, open retests or dial
// in a device.
import cores
import error
import net
import shared_state
import tasks
import server/auth_throttle
import server/config
import server/listener
import server/rules
import server/saved_state
import ./devices { Abilities, Device, Name }
import ./features { Catalog }
import ./lobby
import ./protocol { max_line_size, refusal_line, Request }
import ./refusal { Refusal }
import ./report
import ./results { TestNumber }
import ./session
import ./state { database, State }

pub const options: listener.Options = listener.Options {
  shutdown_timeout: 4s,
  request_read_timeout: 30s,
  files_per_connection: 0,
  memory_per_connection: 512 << 10,
  limits: tasks.Limits { cpu: :per_slice(10s), memory: 256 << 20 },
}

pub fn handle_connection(
  edit connection: listener.Connection,
  tokens: config.Tokens,
  catalog: Catalog,
) {
  // The saved data holds the names. It's reached only in the steps that privacy.stet covers, so the
  // code that writes replies and notices can't look one up.
  claim never uses saved_state.Store except [
    report_for,
    register,
    open_retest,
    session.mark_ready,
    session.conclude,
    session.leave,
  ]

  // Requests are answered only for the maker who signed in.
  claim before answer_maker(asker, _) { last sign_in returned signed_in and signed_in == asker }

  // The device that's served is the one that was just dialed in.
  claim before session.serve(_, served, _) {
    last answer_maker returned :dialed_in(dialed) and dialed == served
  }

  connection.mark_idle()
  first_line = connection.read_line(max_line_size)
  maker = sign_in(connection.socket, protocol.parse(first_line, catalog), tokens) catch reason {
    return connection.send(refusal_line(reason))
  }

  connection.send("OK {maker}\n")
  loop {
    connection.mark_idle()
    line = connection.read_line(max_line_size)
    answer = answer_maker(maker, protocol.parse(line, catalog)) catch reason {
      Answer.reply(refusal_line(reason))
    }

    match answer {
      :reply(text) => connection.send(text)
      :dialed_in(device) => return session.serve(edit connection, device, catalog)
    }
  }
}

// Returns the maker's name.
fn sign_in(socket: net.Conn, request: Request, tokens: config.Tokens) -> Text fails Refusal {
  claim if succeeds {
    last auth_throttle.verify_token_text returned :valid(owner) and owner == result
  }

  :login(token) = request else fail Refusal.out_of_order
  match auth_throttle.verify_token_text(socket, token, tokens) {
    :valid(maker) => maker
    :invalid => fail Refusal.bad_token
    :try_later => fail Refusal.try_later
  }
}

type Answer = reply(Text) | dialed_in(Device)

fn answer_maker(maker: Str, request: Request) -> Answer fails Refusal {
  // A device comes from registering just what the request declared, under this maker.
  claim if succeeds and result is :dialed_in(dialed) {
    any State.register(_, owner, name, firmware, abilities) returned device {
      owner == maker and request == :device(name, firmware, abilities) and device == dialed
    }
  }

  // A retest is opened only for this maker, and of the test that it named.
  claim before State.open_retest(_, asker, number) { asker == maker and request == :retest(number) }

  // The only report that's made is this maker's.
  claim before report.lines_for(_, _, reader) { reader == maker }

  match request {
    :device(name, firmware, abilities) => :dialed_in(register(maker, name, firmware, abilities))
    :report => :reply(report_for(maker))
    :retest(failure) => {
      open_retest(maker, failure)
      :reply("OK\n")
    }
    :login(_) | :ready(_) | :send(_, _) | :verdict(_, _) => fail Refusal.out_of_order
  }
}

// A large event's report takes a while, so other connections are served meanwhile.
fn report_for(maker: Str) -> Text fails Refusal {
  voids = shared_state.read(lobby.Shared, hall => hall.voids)
  state = database.state()
  cores.compute(() => {
    lines = report.lines_for(state, voids, maker)
    "OK {lines.size}\n" + lines.map(line => "{line}\n").join("")
  }) else fail Refusal.try_later
}

fn register(maker: Str, name: Name, firmware: Name, abilities: Abilities) -> Device fails Refusal {
  database.change(
    rules.no_caller(),
    (state, _) => state.register(maker, name, firmware, abilities),
  ) catch error.Error(failure) {
    Log.line("can't save a device: {failure}")
    fail Refusal.try_later
  }
}

fn open_retest(maker: Str, number: TestNumber) fails Refusal {
  pairing = database.change(
    rules.no_caller(),
    (state, _) => state.open_retest(maker, number),
  ) catch error.Error(failure) {
    Log.line("can't save a retest: {failure}")
    fail Refusal.try_later
  }

  session.start_retest(pairing)
}

pub fn send_goodbye(socket: net.Conn, reason: listener.EndReason) {
  match reason {
    :full => _ = Net.write(socket, "BYE full\n")
    :draining => _ = Net.write(socket, "BYE shutdown\n")
    :idle => _ = Net.write(socket, "BYE idle\n")
    :too_long => _ = Net.write(socket, "BYE too_long\n")
    :stopped(_) | :closed | :aborted => {}
  }
}
