import system { FakeLog, FakeStdout }

test "the demo outlines the workflow and judges the selections" {
  var stdout = FakeStdout.new()
  code = with Console = edit stdout, Log = FakeLog.new() { main() }
  expect code == 0
  expect stdout.out.utf8_lossy() == """
    sequence
      receive
      choice: in stock?, pack
        pick
        sequence
          reorder
          wait
      loop: charge, paid?
        remind
      tangle: express?, courier, post, close

    Selected, in a sequence: reorder, wait
      That can be lifted out whole.

    Selected, in a loop: charge, paid?
      That has 2 ways in and 2 out.
      To lift it, also select: remind

    Without the arrow from wait to pack, these are dead ends: reorder, wait

    """
}
