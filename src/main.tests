// These tests run the real main on a simulated network, disk and clock.
import tasks
import server/scenarios { close, power_loss, set_disk_fault, start, write_bytes }

with scenarios

const makers = "MAKERS=acme:token-of-maker-acme,bolt:token-of-maker-bolt,core:token-of-maker-core"

fn with_relay(scene: fn()) {
  scenarios.run(
    main,
    settings: [makers, "--listen", "127.0.0.1:8090", "--features", "hdr,arc,cec"],
    scene,
  )
}

// Sends a line on the named connection, which stays open, and returns the lines that arrive.
fn send(connection: Str, line: Str) -> Text {
  write_bytes(connection, "{line}\n", 1s).bytes().utf8_lossy().trim_end()
}

fn receive(connection: Str) -> Text {
  write_bytes(connection, "", 1s).bytes().utf8_lossy().trim_end()
}

fn sign_in(connection: Str, maker: Str) {
  expect send(connection, "LOGIN token-of-maker-{maker}") == "OK {maker}"
}

// The device is named after its connection.
fn dial_in(connection: Str, maker: Str, firmware_and_abilities: Str) {
  sign_in(connection, maker)
  expect send(connection, "DEVICE {connection} {firmware_and_abilities}") == "OK"
}

// Starts test 1, on hdr, between acme's box and bolt's tv.
fn start_first_test() {
  dial_in("box", "acme", "1.0 source hdr,arc")
  dial_in("tv", "bolt", "1.0 sink hdr,cec")
  expect send("box", "READY") == "OK"
  expect send("tv", "READY") == "OK\nTEST 1 sink hdr"
  expect receive("box") == "TEST 1 source hdr"
}

// ## Dialing in

test "nothing is done for a client that hasn't signed in" {
  with_relay(() => {
    (line, expected) = each(
      ("LOGIN token-of-maker-zeta", "ERR bad_token\n"),
      ("DEVICE tv 1.0 sink hdr", "ERR out_of_order\n"),
      ("hello", "ERR bad_request\n"),
    )
    reply = write_bytes("stranger", "{line}\nLOGIN token-of-maker-acme\n", 1s)
    expect reply.bytes() == expected and reply.is_closed()
  })
}

test "a device is remembered through a power failure" {
  with_relay(() => {
    sign_in("before", "acme")
    expect send("before", "DEVICE tv 1.0 sink hdr,vrr") == "ERR unknown_feature"
    expect send("before", "DEVICE tv 1.0 sink hdr") == "OK"

    power_loss()
    start([])
    sign_in("after", "acme")
    expect send("after", "DEVICE tv 1.0 sink arc") == "ERR same_firmware"
    expect send("after", "DEVICE tv 1.0 sink hdr") == "OK"
  })
}

test "a device that can't be saved is told to try later" {
  with_relay(() => {
    sign_in("tv", "acme")
    set_disk_fault(:full)
    expect send("tv", "DEVICE tv 1.0 sink hdr") == "ERR try_later"
    set_disk_fault(:ok)
    expect send("tv", "DEVICE tv 1.0 sink arc") == "OK"
  })
}

// ## Pairing

test "devices from one maker, or with the same role, aren't paired" {
  with_relay(() => {
    dial_in("box", "acme", "1.0 source hdr")
    dial_in("screen", "acme", "1.0 sink hdr")
    for name in ["box", "screen"] { expect send(name, "READY") == "OK" }
    close("screen")

    dial_in("player", "bolt", "1.0 source hdr")
    expect send("player", "READY") == "OK"

    // It's the turn of the one that has waited longer.
    dial_in("tv", "core", "1.0 source,sink arc")
    expect send("tv", "READY") == "OK\nTEST 1 sink -"
    expect receive("box") == "TEST 1 source -"
    expect receive("player") == ""
  })
}

test "a device gets the partner with whom it has the most to try" {
  with_relay(() => {
    dial_in("plain", "acme", "1.0 source hdr")
    dial_in("rich", "acme", "1.0 source hdr,arc,cec")
    dial_in("tv", "bolt", "1.0 sink hdr,arc,cec")
    for name in ["plain", "rich"] { expect send(name, "READY") == "OK" }
    expect send("tv", "READY") == "OK\nTEST 1 sink hdr,arc,cec"
    expect receive("rich") == "TEST 1 source hdr,arc,cec"
    for name in ["plain", "tv"] { expect send(name, "READY") == "ERR out_of_order" }
  })
}

test "when several devices are ready at once, only one gets the free partner" {
  with_relay(() => {
    dial_in("tv", "bolt", "1.0 sink hdr")
    expect send("tv", "READY") == "OK"
    for i in 0..3 { dial_in("box{i}", "acme", "1.0 source hdr") }
    replies = simulate(only: [], () => tasks.map_index(3, i => send("box{i}", "READY")))
    expect replies.sorted() == ["OK", "OK", "OK\nTEST 1 source hdr"]
    expect receive("tv") == "TEST 1 sink hdr"
  })
}

test "a device that dials in again takes over from its old connection" {
  with_relay(() => {
    start_first_test()
    sign_in("again", "bolt")
    expect send("again", "DEVICE tv 1.0 sink hdr,cec") == "OK"
    last_words = write_bytes("tv", "", 1s)
    expect last_words.bytes() == "END 1 void\nBYE replaced\n" and last_words.is_closed()

    expect receive("box") == "END 1 void"
    expect send("box", "READY") == "OK"
    expect send("again", "READY") == "OK\nTEST 2 sink hdr"
  })
}
