import system { FakeLog, FakeStdout }

test "the large battery moves during the booking, and the extra one takes the time that's left" {
  var stdout = FakeStdout.new()
  code = with Console = edit stdout, Log = FakeLog.new() { main() }
  expect code == 0
  expect stdout.out.utf8_lossy() == """
    done at 14/3, because of jobs [0]
    job 0 on machine 0: 0 to 1
    job 1 on machine 1: 1/2 to 1
    job 0 on machine 1: 1 to 3
    job 0 on machine 0: 3 to 14/3
    job 2 on machine 1: 3 to 4
    job 1 on machine 1: 4 to 9/2
    done at 95/18, because of jobs [0]
    job 0 on machine 1: 9/2 to 14/3
    job 0 on machine 0: 14/3 to 95/18

    """
}
