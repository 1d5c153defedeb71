import system { FakeLog, FakeStdout }

test "the demo shows each procedure's trace" {
  var stdout = FakeStdout.new()
  code = with Console = edit stdout, Log = FakeLog.new() { main() }
  expect code == 0
  expect stdout.out.utf8_lossy().trim_end() == """
    Holm, with 1 discovery
      pain, high dose   p 0.0110  threshold 0.0125  adjusted 0.0440  rejected
      sleep, high dose  p 0.0200  threshold 0.0167  adjusted 0.0600  kept
      sleep, low dose   p 0.0300  threshold 0.0167  adjusted 0.0600  kept
      pain, low dose    p 0.0600  threshold 0.0167  adjusted 0.0600  kept
    Benjamini-Hochberg, with 3 discoveries
      pain, high dose   p 0.0110  threshold 0.0375  adjusted 0.0400  rejected
      sleep, high dose  p 0.0200  threshold 0.0375  adjusted 0.0400  rejected
      sleep, low dose   p 0.0300  threshold 0.0375  adjusted 0.0400  rejected
      pain, low dose    p 0.0600  threshold 0.0500  adjusted 0.0600  kept
    Gates: pain, then sleep, with 1 discovery
      pain, high dose   p 0.0110  threshold 0.0250  adjusted 0.0220  rejected
      pain, low dose    p 0.0600  threshold 0.0500  adjusted 0.0600  kept
      sleep, high dose  p 0.0200  threshold closed  adjusted 0.0600  kept
      sleep, low dose   p 0.0300  threshold closed  adjusted 0.0600  kept
      The stages got 0.0500 and 0.0000
    Parallel gates: pain, then sleep, with 1 discovery
      pain, high dose   p 0.0110  threshold 0.0375  adjusted 0.0147  rejected
      sleep, high dose  p 0.0200  threshold 0.0141  adjusted 0.0711  kept
      sleep, low dose   p 0.0300  threshold 0.0141  adjusted 0.0711  kept
      pain, low dose    p 0.0600  threshold 0.0219  adjusted 0.1371  kept
      The stages got 0.0500 and 0.0281
    Graph: each dose on its own, with 2 discoveries
      pain, high dose   p 0.0110  threshold 0.0250  adjusted 0.0220  rejected
      sleep, high dose  p 0.0200  threshold 0.0250  adjusted 0.0400  rejected
      pain, low dose    p 0.0600  threshold 0.0500  adjusted 0.0600  kept
      sleep, low dose   p 0.0300  threshold closed  adjusted 0.0600  kept
    """
}
