import system { FakeLog, FakeStdout }
import unpick { check_swaps }

test "the paint stays on the right strokes" {
  var stdout = FakeStdout.new()
  code = with Console = edit stdout, Log = FakeLog.new() { main() }
  expect code == 0
  expect stdout.out.utf8_lossy() == """
    Drawn: black cloud, red house, green tree
    Without the cloud: red house, green tree
    Action 2 is needed by [4], so those go too
    Without the house: green tree

    """
}

// Write a test like this one for your own rule.
test "every swap preserves its pair's effect" {
  drawings: List<Drawing> = [[], [Stroke { shape: "sun" }, Stroke { shape: "hill" }]]
  var edits = List<Edit>()
  for at in 0..4 {
    for change in [Change.draw("bird"), :draw("boat"), :paint("red"), :paint("blue"), :erase] {
      edits.push(Edit { at, change })
    }
  }

  expect check_swaps(drawings, edits, apply, commute) > 0
}
