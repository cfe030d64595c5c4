// Scenes in which devices dial in and are paired.
import tasks
import server/scenarios { close, power_loss, set_disk_fault, start, write_bytes }
import ./helpers { dial_in, receive, send, sign_in, start_first_test, with_relay }

with scenarios

// ## Dialing in

test "nothing is done for a client that hasn't signed in" {
  with_relay(() => {
    (line, expected) = each(
      ("LOGIN token-of-maker-zeta", "ERR bad_token\n"),
      ("DEVICE tv 1.0 sink hdr", "ERR out_of_order\n"),
      ("REPORT", "ERR out_of_order\n"),
      ("RETEST 1", "ERR out_of_order\n"),
      ("hello", "ERR bad_request\n"),
    )
    reply = write_bytes("stranger", "{line}\nLOGIN token-of-maker-acme\n", 1s)
    expect reply.bytes() == expected and reply.is_closed()
  })
}

test "a device is remembered through a power failure" {
  with_relay(() => {
    sign_in("before", "acme")
    expect send("before", "DEVICE tv 1.0 sink hdr,vrr") == "ERR unknown_feature"
    expect send("before", "DEVICE tv 1.0 sink hdr") == "OK"

    power_loss()
    start([])
    sign_in("after", "acme")
    expect send("after", "DEVICE tv 1.0 sink arc") == "ERR same_firmware"
    expect send("after", "DEVICE tv 1.0 sink hdr") == "OK"
  })
}

test "a device that can't be saved is told to try later" {
  with_relay(() => {
    sign_in("tv", "acme")
    set_disk_fault(:full)
    expect send("tv", "DEVICE tv 1.0 sink hdr") == "ERR try_later"
    set_disk_fault(:ok)
    expect send("tv", "DEVICE tv 1.0 sink arc") == "OK"
  })
}

// ## Pairing

test "devices from one maker, or with the same role, aren't paired" {
  with_relay(() => {
    dial_in("box", "acme", "1.0 source hdr")
    dial_in("screen", "acme", "1.0 sink hdr")
    for name in ["box", "screen"] { expect send(name, "READY") == "OK" }
    close("screen")

    dial_in("player", "bolt", "1.0 source hdr")
    expect send("player", "READY") == "OK"

    // It's the turn of the one that has waited longer.
    dial_in("tv", "core", "1.0 source,sink arc")
    expect send("tv", "READY") == "OK\nTEST 1 sink -"
    expect receive("box") == "TEST 1 source -"
    expect receive("player") == ""
  })
}

test "a device gets the partner with whom it has the most to try" {
  with_relay(() => {
    dial_in("plain", "acme", "1.0 source hdr")
    dial_in("rich", "acme", "1.0 source hdr,arc,cec")
    dial_in("tv", "bolt", "1.0 sink hdr,arc,cec")
    for name in ["plain", "rich"] { expect send(name, "READY") == "OK" }
    expect send("tv", "READY") == "OK\nTEST 1 sink hdr,arc,cec"
    expect receive("rich") == "TEST 1 source hdr,arc,cec"
    for name in ["plain", "tv"] { expect send(name, "READY") == "ERR out_of_order" }
  })
}

test "when several devices are ready at once, only one gets the free partner" {
  with_relay(() => {
    dial_in("tv", "bolt", "1.0 sink hdr")
    expect send("tv", "READY") == "OK"
    for i in 0..3 { dial_in("box{i}", "acme", "1.0 source hdr") }
    replies = simulate(only: [], () => tasks.map_index(3, i => send("box{i}", "READY")))
    expect replies.sorted() == ["OK", "OK", "OK\nTEST 1 source hdr"]
    expect receive("tv") == "TEST 1 sink hdr"
  })
}

test "a device that dials in again takes over from its old connection" {
  with_relay(() => {
    start_first_test()
    sign_in("again", "bolt")
    expect send("again", "DEVICE tv 1.0 sink hdr,cec") == "OK"
    last_words = write_bytes("tv", "", 1s)
    expect last_words.bytes() == "END 1 void\nBYE replaced\n" and last_words.is_closed()

    expect receive("box") == "END 1 void"
    expect send("box", "READY") == "OK"
    expect send("again", "READY") == "OK\nTEST 2 sink hdr"
  })
}

test "settling a failure comes before trying more features" {
  with_relay(() => {
    start_first_test()
    expect send("box", "VERDICT 1 fail") == "OK"
    expect send("tv", "VERDICT 1 pass") == "OK\nEND 1 failed"
    expect receive("box") == "END 1 failed"

    dial_in("fresh", "acme", "1.0 source hdr,arc,cec")
    for name in ["fresh", "box"] { expect send(name, "READY") == "OK" }
    dial_in("screen", "core", "1.0 sink hdr,arc,cec")
    expect send("screen", "READY") == "OK\nTEST 2 sink hdr,arc"
    expect receive("box") == "TEST 2 source hdr,arc"
  })
}
