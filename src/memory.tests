// How much memory a run takes. Freed memory counts too, so a needless copy can't hide.
import sim
import ./network { Conditions }
import ./script
import ./simulation

fn bytes_to_play(lines: [Text]) -> Int {
  parsed = script.parse(lines.join("\n"))
  sim.bytes_allocated(() => { _ = simulation.run(parsed, Conditions {}) })
}

fn busy_server(client_count: Size) -> List<Text> {
  List.filled_by(client_count, id => {
    "request p{id} 1 of db\ninvestigate p{id}\ngrant db to p{id}\nwait"
  })
}

test "twice as many clients of one server take about twice the memory" {
  expect bytes_to_play(busy_server(2000)) < bytes_to_play(busy_server(1000)) * 5 / 2
}

fn wide_request(helper_count: Size) -> List<Text> {
  helpers = List.filled_by(helper_count, id => "p{id}")
  ["request hub 1 of {helpers.join(" ")}"]
    + helpers.map(helper => "grant {helper} to hub\nwait\ninvestigate hub")
}

test "and so do twice as many helpers of a request that's over" {
  expect bytes_to_play(wide_request(2000)) < bytes_to_play(wide_request(1000)) * 5 / 2
}
