import system { FakeStdout }

test "recommended plans lose no bits, adding scores helps, drift is followed, and a grid settles" {
  set_time_limit(120s)
  var stdout = FakeStdout.new()
  code = with Console = edit stdout { main() }
  expect code == 0

  printed = stdout.out.utf8_lossy()
  expect printed.lines()[18..] == [
    "Clear, qam4 everywhere         131,072 bits, 0 wrong",
    "Clear, qam256 everywhere       524,288 bits, 5,272 wrong",
    "Clear, as recommended          557,056 bits, 0 wrong",
    "Rain, with the same plan       557,056 bits, 17,108 wrong",
    "Rain, as recommended           311,296 bits, 0 wrong",
    "",
    "The same 16,384 bits, sent on two weak channels:",
    "  the first alone     462 wrong",
    "  the second alone    944 wrong",
    "  their scores added  156 wrong",
    "",
    "The same 557,056 bits, over a clear band that drifts:",
    "  without following   263,852 wrong, 16 channels advised off",
    "  following           0 wrong, 0 channels advised off",
    "",
    "A steady 27.3 dB channel, over 1,000 frames:",
    "  without settling    513 changes of grid",
    "  settling            0 changes of grid",
  ]
}
