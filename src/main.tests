// These tests run the real main on a simulated machine.
import server/scenarios { CommandResult, run_command }
import ./end_to_end/helpers/commands { damaged, failed, ok, set_aside_warning, with_tool }
import ./end_to_end/helpers/files

test "one store can have marked intervals, fixes set aside, a new tolerance and damage"
    with scenarios {
  with_tool(() => {
    _ = ok("init")
    readings = """
      1,0,0.000 1,10,12.000 1,300,12.000 1,900,12.000 1,1200,12.000 1,1230,0.200
      1,2000,5.000 1,2100,5.000 1,2500,0.500 1,3000,0.499 1,3600,6.250
      """
    download = readings.words().map(line => "{line}\n").join("")
    expect ok("seal", download) == "sealed 11 readings, 0 already stored\n"
    fixes = "1,0,2026-01-04T08:00:00Z\n1,1000,2027-01-04T08:16:40Z\n1,2000,2027-01-04T08:33:20Z\n"
    expect ok("add-fixes", fixes) == """
      added 3 fixes, 0 already stored
      fix 2: set aside: too much time for the 1,000 ticks between it and fix 1 (1:0 at 2026-01-04T08:00:00Z)
      fix 3: set aside: too much time for the 2,000 ticks between it and fix 1 (1:0 at 2026-01-04T08:00:00Z)

      """
    table_text = """
      DIVE     LENGTH   DEPTH          SURFACE  STATUS  START
      1:10    0:04:50    12 m                -  timed   2026-01-04T08:00:10Z ±3s
      1:900   0:05:00    12 m  at most 0:10:00  timed   2026-01-04T08:15:00Z ±11s
      1:2000  0:01:40     5 m          0:13:20  timed   2026-01-04T08:33:20Z ±22s
      1:2500  0:00:00   0.5 m  at most 0:06:40  timed   2026-01-04T08:41:40Z ±27s
      1:3600  0:00:00  6.25 m          0:18:20  timed   2026-01-04T09:00:00Z ±38s

      """
    expect run_command("log dives --surface")
      == CommandResult { stdout: table_text, stderr: set_aside_warning(2) }

    expect run_command("log dives --on 2026-01-04 --on 2026-03-01")
      == failed(2, "--on was given twice (see --help)")
    expect ok("tolerance 50") == "the tolerance is 50 parts per million\n"
    expect ok("init --tolerance 50") == ""

    files.write("fixes/00000001", "junk")
    expect run_command("log readings --raw") == CommandResult {
      ..damaged("fixes/00000001", "is the wrong size"),
      stdout: "power_on,tick,depth_m\n{download}",
    }
  })
}
