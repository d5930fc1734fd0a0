import system { FakeLog, FakeStdout }

test "the two large batteries swap once, and the small ones share the slow charger" {
  var stdout = FakeStdout.new()
  code = with Console = edit stdout, Log = FakeLog.new() { main() }
  expect code == 0
  expect stdout.out.utf8_lossy() == """
    All charged after 25/6 h, with 2 interruptions.
    It can't be sooner: Ebike and Mower need all that time on fast and medium.

    fast   EEEEEEEEEEEEEEEEEEEEEEEEEEEEEEEEEEEEEEEMMMMMMMMMMMMMMMMMM
    medium MMMMMMMMMMMMMMMMMMMMMMMMMMMMMMMMMMMMMMMEEEEEEEEEEEEEEEEEE
    slow   SSSSSSSSSSSSSSSSSSSSSSSSSDDDDDDDDDDDDDDTTTTTTT...........

    Ebike   on fast   from 0 h to 17/6 h
    Mower   on medium from 0 h to 17/6 h
    Scooter on slow   from 0 h to 11/6 h
    Drill   on slow   from 11/6 h to 17/6 h
    Mower   on fast   from 17/6 h to 25/6 h
    Ebike   on medium from 17/6 h to 25/6 h
    Torch   on slow   from 17/6 h to 10/3 h

    """
}
