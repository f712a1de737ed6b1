import sim
import tasks

test "the time between a stop and a resume doesn't count" {
  run_as_written()
  sim.set_max_delay(0ms)
  var stopwatch = Stopwatch.new()
  _ = tasks.sleep(2s)
  stopwatch.stop()
  _ = tasks.sleep(1m)
  expect stopwatch.now() == 2s and not stopwatch.is_running()

  stopwatch.resume()
  _ = tasks.sleep(3s)
  expect stopwatch.now() == 5s and stopwatch.is_running()
}
