// Scenes in which two devices send each other test traffic, and the limits on any line.
import tasks
import server/scenarios { wait, write_bytes }
import ./helpers {
  all_features, begin_test, dial_in, dial_in_box_and_tv, receive, send, sign_in, start_first_test,
  with_relay,
}

with scenarios

test "traffic reaches only the partner, unchanged and in order, until the test ends" {
  with_relay(() => {
    start_first_test()
    dial_in("spy", "core", "1.0 sink hdr")
    expect send("spy", "SEND 1 noise") == "ERR not_in_test"
    expect send("box", "SEND 1  two  spaces \nSEND 1 \nSEND 1 END 1 passed") == "OK\nOK\nOK"
    expect receive("tv") == "DATA 1  two  spaces \nDATA 1 \nDATA 1 END 1 passed"

    // A device that has given its verdict may still have to answer its partner.
    expect send("tv", "VERDICT 1 pass\nSEND 1 ack") == "OK\nOK"
    expect receive("box") == "DATA 1 ack"
    expect send("box", "VERDICT 1 pass") == "OK\nEND 1 passed"
    expect send("box", "SEND 1 late") == "ERR not_in_test"
    expect receive("tv") == "END 1 passed"
    expect receive("spy") == ""
  })
}

test "traffic that crosses keeps its order in each direction" {
  with_relay(() => {
    start_first_test()
    heard = simulate(only: [], () => {
      tasks.map(["box", "tv"], name => send(name, "SEND 1 {name} a\nSEND 1 {name} b"))
    })

    expect heard.map(text => text.lines().filter(line => line != "OK").join(";"))
      == ["DATA 1 tv a;DATA 1 tv b", "DATA 1 box a;DATA 1 box b"]
  })
}

test "a sender is refused while its partner is behind, and nothing that was accepted is lost" {
  with_relay(() => {
    start_first_test()
    filler = "x".repeat(60_000)
    replies = List.filled_by(9, i => send("box", "SEND 1 {i}{filler}"))
    accepted = replies.count(reply => reply == "OK")
    expect 4 <= accepted < 9 and replies[accepted..].all(reply => reply == "ERR partner_behind")

    expect receive("tv") == List.filled_by(accepted, i => "DATA 1 {i}{filler}").join("\n")
    expect send("box", "SEND 1 {filler}") == "OK"
  })
}

// ## Long lines and silence

// Returns the last lines that the named connection was sent, once it has been closed.
fn last_words(connection: Str, request: Str = "") -> Text {
  reply = write_bytes(connection, request, 1s)
  expect reply.is_closed()
  reply.bytes().utf8_lossy().trim_end()
}

test "a line may have 65,536 bytes, and one more disconnects its sender" {
  with_relay(() => {
    dial_in_box_and_tv()
    begin_test(1, all_features)
    payload = "x".repeat(65_536 - "SEND 1 ".size)
    expect send("box", "SEND 1 {payload}") == "OK"
    expect receive("tv") == "DATA 1 {payload}"

    expect last_words("box", "SEND 1 {payload}x\n") == "BYE too_long"
    expect receive("tv") == "END 1 void"
  })
}

test "a line has 30 s to arrive once it has begun" {
  with_relay(() => {
    dial_in_box_and_tv()
    begin_test(1, all_features)
    expect write_bytes("box", "SEND 1 half a li", 29.5s).bytes() == ""
    expect last_words("box") == "BYE idle"
    expect receive("tv") == "END 1 void"
  })
}

test "a minute's silence closes a connection, unless it has dialed in a device" {
  with_relay(() => {
    dial_in("cam", "core", "1 source {all_features}")
    sign_in("desk", "acme")
    expect write_bytes("desk", "", 59.5s).bytes() == ""
    expect last_words("desk") == "BYE idle"
    wait(5s)
    expect send("cam", "READY") == "OK"
  })
}
