import system { FakeLog, FakeStdout }

test "the demo tells its three bugs apart" {
  var stdout = FakeStdout.new()
  code = with Console = edit stdout, Log = FakeLog.new() { main() }
  expect code == 0
  expect stdout.out.utf8_lossy().trim_end() == """
    6 tasks are stuck, with 3 root causes.
    Could still progress: metrics.

    Deadlock: payment, refund
      refund waits for the lock ann, which depends on payment
      payment waits for the lock bob, which depends on refund
      Stuck behind it:
        ledger waits for a message on entries, which depends on payment
        test waits for the end of refund

    Missed wake-up: audit
      audit waits for the wake-up start, which no task can provide
      Earlier signals:
        at 1, test broadcast the wake-up start
      Stuck behind it:
        test waits for the end of audit

    Abandoned channel: mailer
      mailer waits for a message on receipts, which was abandoned by printer
      Earlier signals:
        at 2, printer signaled a message on receipts
      Stuck behind it:
        test waits for the end of mailer
    """
}
