// Opening what an earlier release saved.
import server/scenarios { kill, start }
import ./requests { acceptance, entry, posting, question, report }
import ./steps { first_runs, linux_debug, mac_debug, with_files }

// The data folder of the release that knew only passes and failures. At revision 100 on linux
// debug, e.js passed and failed, and f.js failed. Then rules were accepted for each.
const old_start: [u8] = embed "../old_data/state.0"
const old_journal: [u8] = embed "../old_data/state.1"
const old_end: [u8] = embed "../old_data/state.end"

fn with_old_data(scene: fn()) {
  with_files(
    [("data/state.0", old_start), ("data/state.1", old_journal), ("data/state.end", old_end)],
    scene,
  )
}

test "data from before crashes and timeouts opens with its results, rules and versions"
    with scenarios {
  with_old_data(() => {
    for _ in 0..2 {
      shown = report("e.js")
      expect shown.int_at("version") == 1 and shown.json_at("proposal") == "null"
      expect shown.json_at("rules")
        == `[{"expect":"unreliable","outcomes":["passed","failed"],"when":{},"text":"is unreliable everywhere","guesses":3}]`
      expect first_runs("e.js")
        == `[{"revision":100,"passed":true,"failed":true,"crashed":false,"timed_out":false}]`

      other = report("f.js")
      expect other.int_at("version") == 2 and other.json_at("proposal") == "null"
      expect [0, 1].map(i => other.text_at("rules.{i}.text"))
        == ["fails where os is linux", "is unreliable where os is mac and mode is debug"]
      expect first_runs("f.js")
        == `[{"revision":100,"passed":false,"failed":true,"crashed":false,"timed_out":false}]`

      expect question(linux_debug, ["e.js"], "crashed").send().int_at("surprises") == 1

      // The second time around, new rows have been saved beside the old.
      expect posting(101, mac_debug, ["g.js"], "crashed").send().status() == 200
      kill()
      start([])
    }

    expect acceptance([entry("e.js", 1, [])]).send().int_at("version") == 3
  })
}
