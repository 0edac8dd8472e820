// Runs the example in README.md.
import server/scenarios
import ./main
import ./scene { send }

const readme: [u8] = embed "../README.md"

test "the README's example runs as shown" with scenarios {
  section = readme.utf8_lossy().cut_text("## An example").1?.cut_text("\n## ").0
    else panic("there's no example")
  shown = section.lines().filter_map(line => line.strip_prefix("    "))
  settings = ["--listen", "127.0.0.1:8090", "STEWARDS=amina:a-long-random-token"]
  scenarios.run(main.main, settings: settings, () => {
    var transcript = List<Text>()
    for request in shown.filter_map(line => line.strip_prefix("> ")) {
      transcript.push("> {request}\n{send("a", request)}")
    }

    expect not transcript.is_empty() and transcript.join("\n") == shown.join("\n")
  })
}
