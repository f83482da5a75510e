import server/scenarios
import ./scene { log_in, sampled_at, sign_up, with_server }

with scenarios

test "about the set share of welds is sampled, and those wait for an instructor" {
  with_server(() => {
    (head, ann) = (log_in("head"), sign_up("ann"))
    _ = head.qualify(ann, standard: sampled_at(1, 30, 100))
    var sampled = List<Text>()
    for _ in 0..100 {
      weld = ann.weld(head.add_joint())
      if weld.json_at("called_for") == `"sample"` { sampled.push(weld.text_at("id")) }
    }

    // A fair draw misses these bounds about once in a million runs.
    expect 10 <= sampled.size <= 54
    expect head.waiting() == sampled
  })
}

test "a standard can't sample less after a failure, or sample nothing" {
  with_server(() => {
    head = log_in("head")
    for standard in [sampled_at(10, 50, 49), sampled_at(51, 50, 100), sampled_at(0, 50, 100)] {
      expect head.post("/standards", standard).status() == 400
    }
  })
}
