// Plays the example in README.md, so that it keeps running as shown.
import server/scenarios { close }
import ./helpers { receive, send, with_relay }

with scenarios

const readme: Str = embed "../../README.md"

test "README.md's example runs as shown" {
  shown = readme.lines().filter_map(line => line.strip_prefix("    "))
  makers = readme.words().first_where(word => word.starts_with("MAKERS=")) else panic("no tokens")
  with_relay(extra: [makers], () => {
    var unread = Map<Text, List<Text>>()  // by terminal
    for line in shown {
      [terminal, direction, ..] = line.words().list() else continue
      text = line.trim_prefix("{terminal} {direction} ")
      if direction == ">" {
        if unread.has(terminal) { expect unread[terminal] == [] }
        if text.starts_with("LOGIN ") and unread.has(terminal) { close(terminal) }
        unread[terminal] = split_lines(send(terminal, text))
      } else if direction == "<" {
        if unread[terminal].is_empty() { unread[terminal] = split_lines(receive(terminal)) }
        expect unread[terminal].first() == text
        _ = unread[terminal].remove(0)
      }
    }

    expect unread.keys() == ["box", "tv", "desk"]
    for terminal, lines in unread { expect lines == [] and receive(terminal) == "" }
  })
}

fn split_lines(text: Str) -> List<Text> { text.lines().map(line => "{line}") }
