import test_tabs { wait }
import ./browsing { open_bottle, steady }

with test_tabs, Speaker = Silence {}

type Silence {}

Silence is Speaker {
  fn play(self, _notes: [Int]) {}
}

fn heard() -> List<Int> { Speaker.play.calls.flat_map(call => call.args.notes) }

test "a diver is heard leaving, but only while the chimes are on" {
  tab = open_bottle()
  tab.type(steady, "13")
  wait(3s)
  expect heard() == []

  tab.click("Chimes")
  tab.type(steady, "23")
  wait(2s)
  expect heard() == [784, 1047, 392]

  tab.click("Chimes")
  tab.type(steady, "60")
  wait(9s)
  expect heard() == [784, 1047, 392]
}
