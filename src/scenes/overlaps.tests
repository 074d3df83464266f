// Every pair of writes, overlapping or repeated under an idempotency key.
import server/scenarios { Call, Reply }
import ./requests {
  acceptance, definition, developer, dimension, entry, forgetting, posting, renaming, report,
  retraction, rule, with_key,
}
import ./steps { asan, linux_debug, mode, os, send_overlapping, with_matrix }

// Each route that writes, with requests that bear on one another. Each succeeds if it goes first.
type Write =
  | post_both
  | retract_first
  | forget_first
  | accept_first
  | rename_first
  | rename_onto_first
  | retire_linux
  | grow_matrix

fn Write.call(self) -> Call {
  match self {
    :post_both => posting(1, linux_debug, ["a.js", "b.js"], "passed")
    :retract_first => retraction(1, linux_debug)
    :forget_first => forgetting("a.js")
    :accept_first => acceptance([entry("a.js", 0, [rule("failing", "os=linux")])])
    :rename_first => renaming("a.js", "b.js", 0)
    :rename_onto_first => renaming("c.js", "a.js", 0)
    :retire_linux => definition(1, [dimension("os", ["mac"]), mode])
    :grow_matrix => definition(1, [os, mode, asan])
  }
}

// The replies that `send` gets from a new server where a.js has failed and c.js has crashed, and
// then all that it stores.
fn effects_of(send: fn() -> List<Reply>) -> List<Text> {
  var effects = List<Text>()
  with_matrix(() => {
    _ = posting(1, linux_debug, ["a.js"], "failed").send()
    _ = posting(1, linux_debug, ["c.js"], "crashed").send()
    replies = send() + [developer().get("/matrix"), report("a.js"), report("b.js"), report("c.js")]
    effects = replies.map(reply => "{reply.status()} {reply.body}")
  })

  effects
}

test "two writes that overlap act as if one came after the other" with scenarios {
  (a, b) = (each(Write.all), each(Write.all))
  overlapping = effects_of(() => send_overlapping([a.call(), b.call()]))
  expect overlapping == effects_of(() => [a.call().send(), b.call().send()])
    or overlapping == effects_of(() => [b.call().send(), a.call().send()].reversed())
}

test "a write that's repeated under its key isn't done again, whatever came between"
    with scenarios {
  (call, between) = (with_key(each(Write.all).call()), each(Write.all).call())
  once = effects_of(() => {
    first = call.send()
    [first, between.send(), first]
  })

  expect effects_of(() => [call.send(), between.send(), call.send()]) == once
}

test "a write that overlaps its repeat is done once, and both get its reply" with scenarios {
  call = with_key(each(Write.all).call())
  once = effects_of(() => List.filled(2, call.send()))
  expect effects_of(() => send_overlapping([call, call])) == once
}
