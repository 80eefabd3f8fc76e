import system { FakeLog, FakeStdout }

test "the demo applies three changes, discards two and keeps one" {
  var stdout = FakeStdout.new()
  code = with Console = edit stdout, Log = FakeLog.new() { main() }
  expect code == 0
  expect stdout.out.utf8_lossy() == """
    Ticking 2 and 4 selects 3 too:
      [ ] 1. edit bo: role viewer -> editor
      [x] 2. rename bo to bob
      [+] 3. edit ann: mail ops@example.com -> ann@example.com
      [x] 4. create cy
      [ ] 5. delete ann
      [ ] 6. create ann
      4 needs 3, because it frees the mail ops@example.com

    The preview:
      ann  mail=ann@example.com role=admin
      bob  mail=bo@example.com role=viewer
      cy   mail=ops@example.com role=admin

    After applying, the rest are restated:
      [ ] 1. edit bob: role viewer -> editor
      [ ] 5. delete ann
      [ ] 6. create ann

    Discarding 5 would also lose:
      [ ] 6. create ann

    Still pending:
      [ ] 1. edit bob: role viewer -> editor

    """
}
