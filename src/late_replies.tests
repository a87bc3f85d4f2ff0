// Scenes in which the network holds a reply up, until a timer could take it for another one.
import ./controller { Controller, reply_to }
import ./fake_journal { FakeJournal }
import ./fake_timer { Timer }
import ./journal { Journal }

with Journal = FakeJournal {}

fn Timer.due_report(edit self, now: Int) -> Text { @report(now) else panic("no report is due") }

// Delivers the timer's next report, and the reply to it, which it returns.
fn Controller.exchange(edit self, edit timer: Timer, now: Int) -> Text {
  reply = reply_to(edit self, timer.due_report(now))
  timer.hear(reply, now)
  reply
}

test "a late refusal, or another timer's, doesn't make a timer drop its off" {
  var controller = Controller {}, timer = Timer { name: "left", uses_tags: false }
  timer.press("redo")
  old_refusal = controller.exchange(edit timer, 0)
  expect old_refusal == "left 0 refused wrong-key\n"
  timer.press("start 1 1 2")
  expect controller.exchange(edit timer, 0) == "left 1 expose 0 2 1.0 1\n"

  timer.run_lamp(1000)
  expect timer.report(1000) == "left 1 1 off"  // This one is lost.
  timer.hear(each(old_refusal[..], "right 1 refused wrong-key\n"), 1200)
  expect controller.exchange(edit timer, 1500) == "left 2 wait 1 2 2.0\n"
}

test "a late reply can't have a sheet exposed with dials that the printer has since changed" {
  var controller = Controller {}, timer = Timer { name: "left" }

  // It's the refusal of a wrong key, or else the first order that a new timer hears.
  if each(false, true) { timer.press("redo") }
  late_reply = reply_to(edit controller, timer.due_report(0))
  if timer.memory.event == "redo" { timer.hear(late_reply, 0) }

  timer.press("start 8 1 2")
  slow_start = timer.due_report(100)
  timer.hear(late_reply, 200)
  timer.press("start 5 1 2")
  timer.hear(reply_to(edit controller, slow_start), 300)
  expect timer.paper.size == 1
  expect timer.keys.last()?.key == "start {timer.paper[0].time.trim_suffix(".0")} 1 2"
}

test "a late refusal can't have the lamp come on after the timer has taken Cancel" {
  var controller = Controller {}, timer = Timer { name: "left" }
  timer.press("start 1 1 2")
  _ = controller.exchange(edit timer, 0)
  timer.run_lamp(1000)
  _ = controller.exchange(edit timer, 1000)
  timer.press("redo")
  old_refusal = controller.exchange(edit timer, 1100)

  timer.press("press")
  slow_press = timer.due_report(1200)
  timer.hear(old_refusal, 1300)
  timer.press("cancel")
  timer.hear(reply_to(edit controller, slow_press), 1400)
  expect timer.is_lit() and timer.keys.last()?.key == "press"
}

test "a late order can't ask for the paper to be moved when its strip was interrupted" {
  var controller = Controller {}, timer = Timer { name: "left" }
  timer.press("start 1 1 3")
  _ = controller.exchange(edit timer, 0)
  timer.run_lamp(1000)
  old_wait = controller.exchange(edit timer, 1000)
  timer.press("press")
  _ = controller.exchange(edit timer, 1100)

  timer.reboot()
  timer.hear(old_wait, 1200)
  expect timer.memory.display == ""
  for now in [1500, 2000] { _ = controller.exchange(edit timer, now) }

  expect timer.memory.display == "interrupted"
}
