import colors
import sim

// A terminal that takes `delay` over each draw, and keeps what it was sent.
type SlowScreen { delay: Duration }

shared port Received = Unsent { add, peek }

SlowScreen is ScreenIo {
  fn size(self) -> (Int, Int) { (80, 24) }
  fn palette(self) -> colors.ColorSupport { panic("no test asks") }
  fn is_full_screen(self) -> Bool { true }
  fn hold(self) {}
  fn release(self) {}
  fn read(self, _max_bytes: Size) -> ScreenIo.read { :closed }
  fn wait_for_resize(self) -> ScreenIo.wait_for_resize { :resized }
  fn write(self, text: Str) { Received.add(text) }

  fn draw(self, text: Str) -> ScreenIo.draw {
    if tasks.sleep(@delay) is not :woke { return :canceled }
    Received.add(text)
    :done
  }

  fn suspend(self) -> ScreenIo.suspend {
    Received.add("<suspended>")
    :resumed
  }
}

type Step = draw | write | suspend | wait(u8)

test "the terminal gets everything once and in order, and only a suspend waits for it" (
  steps: List<Step>,
  delay: u8,
) {
  run_as_written()
  sim.set_max_delay(0ms)
  var expected = ""
  with Received = Unsent {},
      Outbox = Unsent {},
      Window = KnownWindow { last_size: (80, 24) },
      ScreenIo = SlowScreen { delay: Duration.from_ms(delay) } {
    send_during(() => with ScreenIo = BufferedScreen {} {
      for index, step in steps {
        (text, start) = ("●{index}", Clock.monotonic())
        match step {
          :draw => expect ScreenIo.draw(text) is :done and Clock.monotonic() == start
          :write => ScreenIo.write(text)
          :suspend => expect ScreenIo.suspend() is :resumed
          :wait(ms) => _ = tasks.sleep(Duration.from_ms(ms))
        }

        if step is :draw | :write { expected.add(text) }
        if step is :suspend { expected.add("<suspended>") }
      }
    })

    expect Received.peek() == expected
  }
}
