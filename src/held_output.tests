import screen_io { ScreenIo }

fn drawn() -> List<Text> { ScreenIo.draw.calls.map(call => call.args.text) }
fn written() -> List<Text> { ScreenIo.write.calls.map(call => call.args.text) }

test "what's written reaches the terminal once and in order, with the next frame or at the end" {
  ScreenIo.draw.answer_next(:done)
  ScreenIo.draw.answer_next(:done)
  with HeldOutput = Held.new() {
    terminal = HoldingWrites {}
    terminal.write("a")
    terminal.write("b")
    expect terminal.draw("1") is :done and terminal.draw("2") is :done
    terminal.write("c")
    expect drawn() == ["ab1", "2"] and written() == []
    write_out()
    expect written() == ["c"]
  }
}

test "a frame that's canceled doesn't take what was written with it" {
  ScreenIo.draw.answer_next(:canceled)
  with HeldOutput = Held.new() {
    terminal = HoldingWrites {}
    terminal.write("a")
    expect terminal.draw("1") is :canceled
    terminal.write("b")
    write_out()
    expect written() == ["ab"]
  }
}

test "nothing is held while the program is suspended" {
  ScreenIo.suspend.answer_next(:resumed)
  with HeldOutput = Held.new() {
    terminal = HoldingWrites {}
    terminal.write("a")
    expect terminal.suspend() is :resumed and written() == ["a"]
  }
}
