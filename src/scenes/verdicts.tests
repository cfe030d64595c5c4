// Scenes in which a test ends, by its verdicts or by being cut short.
import tasks
import server/scenarios { close, power_loss, set_disk_fault, start, wait, write_bytes }
import ./helpers {
  dial_in, is_first_test_repeated, pass_first_test, receive, report_of, send, sign_in,
  start_first_test, with_relay,
}

with scenarios

test "a test passes only when both sides say so" {
  with_relay(() => {
    (first, second) = (each("pass", "fail"), each("pass", "fail"))
    start_first_test()
    expect send("box", "VERDICT 1 {first}") == "OK"
    expect send("box", "VERDICT 1 pass") == "ERR already_given"
    expect receive("tv") == ""

    outcome = if first == "pass" and second == "pass" { "passed" } else { "failed" }
    expect send("tv", "VERDICT 1 {second}") == "OK\nEND 1 {outcome}"
    expect receive("box") == "END 1 {outcome}"
    expect send("tv", "VERDICT 1 pass") == "ERR not_in_test"
  })
}

test "only a test's own devices can give a verdict on it" {
  with_relay(() => {
    start_first_test()
    dial_in("spy", "core", "1.0 sink hdr")
    expect send("box", "VERDICT 1 pass") == "OK"
    expect send("spy", "VERDICT 1 pass") == "ERR not_in_test"
    expect send("tv", "VERDICT 2 pass") == "ERR not_in_test"
    expect receive("box") == ""
  })
}

test "a disconnection proves nothing, whoever has already spoken" {
  with_relay(() => {
    start_first_test()
    (speaker, verdict) = (each("box", "tv", "nobody"), each("pass", "fail"))
    if speaker != "nobody" { expect send(speaker, "VERDICT 1 {verdict}") == "OK" }
    close("box")
    expect receive("tv") == "END 1 void"
    expect send("tv", "VERDICT 1 {verdict}") == "ERR not_in_test"
    expect is_first_test_repeated()
  })
}

test "a test that runs out of time proves nothing, and frees both devices" {
  with_relay(() => {
    start_first_test()
    expect send("box", "VERDICT 1 fail") == "OK"
    wait(595s)
    expect receive("box") == ""
    wait(5s)
    for name in ["box", "tv"] { expect receive(name) == "END 1 void" }

    expect send("box", "READY") == "OK"
    expect send("tv", "VERDICT 1 pass\nREADY") == "ERR not_in_test\nOK\nTEST 2 sink hdr"
  })
}

test "a device that's too far behind in its reading to be told of a test frees its partner" {
  with_relay(() => {
    dial_in("box", "acme", "1.0 source hdr")
    dial_in("tv", "bolt", "1.0 sink hdr")
    expect send("tv", "READY") == "OK"
    _ = write_bytes("tv", "?\n".repeat(20_000), 0s)
    wait(1s)
    expect send("box", "READY") == "OK\nTEST 1 source hdr"
    wait(1m)
    expect receive("box") == "END 1 void"
  })
}

test "a test is run again after new firmware, but not after a mere reconnection" {
  with_relay(() => {
    pass_first_test()
    expect not is_first_test_repeated()
    expect is_first_test_repeated(tv_firmware: "1.1")
  })
}

test "verdicts that arrive together end the test once" {
  with_relay(() => {
    start_first_test()
    replies =
      simulate(only: [], () => tasks.map(["box", "tv"], name => send(name, "VERDICT 1 pass")))
    expect replies == ["OK\nEND 1 passed", "OK\nEND 1 passed"]
  })
}

test "a device that leaves after both verdicts doesn't undo the result" {
  with_relay(() => {
    start_first_test()
    expect send("box", "VERDICT 1 pass") == "OK"
    set_disk_fault(:slow(3s))
    expect send("tv", "VERDICT 1 pass") == ""
    close("box")
    wait(10s)
    set_disk_fault(:ok)
    expect receive("tv") == "OK\nEND 1 passed"
    expect not is_first_test_repeated()
  })
}

test "a test isn't repeated if both devices dial in again while it's being saved" {
  with_relay(() => {
    start_first_test()
    expect send("box", "VERDICT 1 pass") == "OK"
    for (name, maker) in [("new-box", "acme"), ("new-tv", "bolt"), ("player", "core")] {
      sign_in(name, maker)
    }

    // The player's save holds up the other two until the last verdict is in.
    set_disk_fault(:slow(4s))
    _ = write_bytes("player", "DEVICE player 1.0 source -\n", 100ms)
    _ = write_bytes("new-box", "DEVICE box 1.0 source hdr,arc\nREADY\n", 100ms)
    _ = write_bytes("new-tv", "DEVICE tv 1.0 sink hdr,cec\nREADY\n", 100ms)
    expect send("tv", "VERDICT 1 pass") == ""
    wait(20s)
    expect receive("new-tv") == "OK\nOK" and receive("new-box") == "OK\nOK"
    set_disk_fault(:ok)
    expect report_of("acme").last() == "PAIRING box/source peer#1/sink passed=1 failed=0"
  })
}

test "a verdict that races with new firmware never counts for that firmware" {
  with_relay(() => {
    start_first_test()
    expect send("tv", "VERDICT 1 pass") == "OK"
    sign_in("new-tv", "bolt")
    simulate(only: [], () => {
      _ = tasks.all(
        () => send("box", "VERDICT 1 pass"),
        () => send("new-tv", "DEVICE tv 1.1 sink hdr,cec"),
      )
    })

    expect is_first_test_repeated(tv_firmware: "1.1")
  })
}

test "when two versions of a device dial in together, the one that was saved last stays" {
  with_relay(() => {
    versions = ["1.1", "1.2"]
    for version in versions { sign_in(version, "bolt") }
    replies = simulate(only: [], () => {
      tasks.map(versions, version => send(version, "DEVICE tv {version} sink hdr\nREADY"))
    })

    saved = report_of("bolt")[0]
    for at, version in versions {
      if saved == "DEVICE tv {version} sink hdr" {
        expect replies[at] == "OK\nOK"
      } else {
        expect replies[at].ends_with("BYE replaced")
      }
    }
  })
}

test "a result that can't be saved isn't announced as a pass" {
  with_relay(() => {
    start_first_test()
    expect send("box", "VERDICT 1 pass") == "OK"
    set_disk_fault(:full)
    expect send("tv", "VERDICT 1 pass") == "OK\nEND 1 unsaved"
    expect receive("box") == "END 1 unsaved"
    set_disk_fault(:ok)
    expect is_first_test_repeated()
  })
}

test "whatever fails, a result that was announced is kept" {
  with_relay(() => {
    start_first_test()
    expect send("box", "VERDICT 1 pass") == "OK"
    reply = simulate(() => send("tv", "VERDICT 1 pass"))
    power_loss()
    start([])
    if reply.contains("END 1 passed") { expect not is_first_test_repeated() }
  })
}
