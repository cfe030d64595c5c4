// Scenes about the relay as a whole. Those about one subject are in scenes/, with their helpers.
import server/scenarios { power_loss, send_sigterm, set_disk_fault, start }
import ./drawn_event { Naming, Steps }
import ./scenes/helpers {
  all_features, arguments_for, dial_in, is_first_test_repeated, pass_first_test, receive, report_of,
  send, sign_in, start_first_test, with_relay,
}

with scenarios

// ## Generated events

const usual_names = Naming {
  makers: ["maple", "bolt", "core"],
  devices: ["box", "screen", "tv", "player", "hub"],
  firmware: [["1.0", "1.1"], ["2.0", "2.1"], ["3.0", "3.1"]],
}

// The first maker's names are the same. The rest differ in their order and length, and some now
// match the first maker's.
const other_names = Naming {
  makers: ["maple", "zeta-electronics", "maple2"],
  devices: ["box", "screen", "a", "box", "screen"],
  firmware: [["1.0", "1.1"], ["1.1", "1.0"], ["1.0", "0"]],
}

test "in any event, just the finished tests count, and other makers' names change nothing that I'm told" (
  steps: Steps,
) {
  with_relay(() => {
    usual = drawn_event.play("usual", usual_names, steps)
    renamed = drawn_event.play("renamed", other_names, steps)
    expect usual[0] == renamed[0]
    expect usual[1] != renamed[1] and usual[2] != renamed[2]
  })
}

// ## Starting and stopping

test "a shutdown doesn't wait for a test, and the test doesn't count" {
  with_relay(() => {
    start_first_test()
    expect send("box", "VERDICT 1 fail") == "OK"
    since = scenarios.checkpoint()
    send_sigterm()
    expect since.exit_codes() == [0] and scenarios.checkpoint().at - since.at < 1_000
    for name in ["box", "tv"] { expect receive(name).ends_with("BYE shutdown") }

    start([])
    expect is_first_test_repeated()
  })
}

test "after a restart, tests are numbered from the last one that was saved" {
  with_relay(() => {
    pass_first_test()
    power_loss()
    start([])
    dial_in("player", "core", "1.0 source -")
    dial_in("screen", "bolt", "1.0 sink -")
    expect send("player", "READY") == "OK"
    expect send("screen", "READY") == "OK\nTEST 2 sink -"
  })
}

test "reports can be read after a restart on a full disk" {
  with_relay(() => {
    pass_first_test()
    expected = report_of("acme")
    send_sigterm()
    set_disk_fault(:full)
    start([])
    expect report_of("acme") == expected
  })
}

test "a feature that's dropped at a restart stays in the event, and new ones come after it" {
  with_relay(features: "hdr,arc", () => {
    dial_in("tv", "bolt", "3.2 sink hdr,arc")
    start(arguments_for("cec,arc"))
    expect report_of("bolt")[0] == "DEVICE tv 3.2 sink hdr,arc"

    sign_in("again", "bolt")
    expect send("again", "DEVICE tv 3.2 sink hdr,arc,cec") == "ERR same_firmware"
    expect send("again", "DEVICE tv 3.3 sink cec,arc,hdr") == "OK"
    expect report_of("bolt")[0] == "DEVICE tv 3.3 sink hdr,arc,cec"
  })
}

test "a bad setting stops the relay before it listens" {
  arguments = each(
    arguments_for(all_features) + ["--test-timeout", "500ms"],
    arguments_for("hdr,a:b"),
    arguments_for(List.filled_by(65, i => "f{i}").join(",")),
  )
  scenarios.run(main, autostart: false, settings: ["MAKERS=acme:token-of-maker-acme"], () => {
    ended = scenarios.run_command(arguments.join(" "))
    expect ended.exit_code == 2 and not (ended.stdout + ended.stderr).contains("listening")
    expect ended.stderr.contains(arguments[arguments.size - 2])  // It names the bad setting.
  })
}

test "the shortest test timeout is a second" {
  with_relay(extra: ["--test-timeout", "1s"], () => sign_in("desk", "acme"))
}
