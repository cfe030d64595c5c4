// These tests run the real main on a simulated network, disk and clock.
import server/scenarios { power_loss, set_disk_fault, start, write_bytes }

with scenarios

const makers = "MAKERS=acme:token-of-maker-acme,bolt:token-of-maker-bolt,core:token-of-maker-core"

fn with_relay(scene: fn()) {
  scenarios.run(
    main,
    settings: [makers, "--listen", "127.0.0.1:8090", "--features", "hdr,arc,cec"],
    scene,
  )
}

// Sends a line on the named connection, which stays open, and returns the lines that arrive.
fn send(connection: Str, line: Str) -> Text {
  write_bytes(connection, "{line}\n", 1s).bytes().utf8_lossy().trim_end()
}

fn sign_in(connection: Str, maker: Str) {
  expect send(connection, "LOGIN token-of-maker-{maker}") == "OK {maker}"
}

// ## Dialing in

test "nothing is done for a client that hasn't signed in" {
  with_relay(() => {
    (line, expected) = each(
      ("LOGIN token-of-maker-zeta", "ERR bad_token\n"),
      ("DEVICE tv 1.0 sink hdr", "ERR out_of_order\n"),
      ("hello", "ERR bad_request\n"),
    )
    reply = write_bytes("stranger", "{line}\nLOGIN token-of-maker-acme\n", 1s)
    expect reply.bytes() == expected and reply.is_closed()
  })
}

test "a device is remembered through a power failure" {
  with_relay(() => {
    sign_in("before", "acme")
    expect send("before", "DEVICE tv 1.0 sink hdr,vrr") == "ERR unknown_feature"
    expect send("before", "DEVICE tv 1.0 sink hdr") == "OK"

    power_loss()
    start([])
    sign_in("after", "acme")
    expect send("after", "DEVICE tv 1.0 sink arc") == "ERR same_firmware"
    expect send("after", "DEVICE tv 1.0 sink hdr") == "OK"
  })
}

test "a device that can't be saved is told to try later" {
  with_relay(() => {
    sign_in("tv", "acme")
    set_disk_fault(:full)
    expect send("tv", "DEVICE tv 1.0 sink hdr") == "ERR try_later"
    set_disk_fault(:ok)
    expect send("tv", "DEVICE tv 1.0 sink arc") == "OK"
  })
}
