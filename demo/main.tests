import system { FakeLog, FakeStdout }

test "the demo outlines the workflow, judges the selections and reuses a piece" {
  var stdout = FakeStdout.new()
  code = with Console = edit stdout, Log = FakeLog.new() { main() }
  expect code == 0
  expect stdout.out.utf8_lossy() == """
    sequence
      receive
      choice: in stock?, pack
        pick
        sequence
          reorder
          wait
      loop: charge, paid?
        remind
      tangle: express?, courier, post, close

    Selected, in a sequence: reorder, wait
      That can be lifted out whole.

    Selected, in a loop: charge, paid?
      That has 2 ways in and 2 out.
      To lift it, also select: remind

    Without the arrow from wait to pack, these are dead ends: reorder, wait

    Given a junction and lifted: in stock?, pick, reorder, wait, junction

    Used twice, for a gift set:
    sequence
      choice: in stock? (mug), junction (mug)
        pick (mug)
        sequence
          reorder (mug)
          wait (mug)
      choice: in stock? (tea), junction (tea)
        pick (tea)
        sequence
          reorder (tea)
          wait (tea)
      wrap

    """
}
