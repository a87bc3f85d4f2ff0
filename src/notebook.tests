// Compares the controller with a printer's notebook, which is a slow model of README.md's protocol.
// The notebook shares no code with the controller, so that one slip can't change both.
import ./controller { Controller, reply_to }
import ./fake_journal { FakeJournal }
import ./journal { Journal }

// Its strips are a stop apart, and each dodge is a stop.
data Notebook {
  test: List<Int> = [],           // the times of the latest test's complete strips
  steps: List<(Int, Text)> = [],  // the sheet's times, each with the word that ends its order
  done: Size = 0,
  display: Text = "idle",
  boot: Int = 1,
  number: Int = 0,                // the standing order's
  made_by: Int = 0,               // the boot whose report made it
  exposure: (Int, Int) = (0, 0),  // the boot and number of the latest order to expose
}

fn Notebook.order(self) -> Text {
  if @display is "idle" | "finished" { return @display }
  (time, word) = @steps[@done]
  boot = if @display == "expose" { " {@exposure.0}" } else { "" }
  "{@display} {@done} {@steps.size} {time / 10}.{time % 10}{boot}{word}"
}

fn Notebook.new_order(edit self, boot: Int) -> Text {
  @number += 1
  @made_by = boot
  if @display == "expose" { @exposure = (boot, @number) }
  @order()
}

fn Notebook.begin(edit self, boot: Int, take steps: List<(Int, Text)>) -> Text {
  self = Notebook { ..self, steps, done: 0, display: "expose" }
  @new_order(boot)
}

// Returns the answer that the report should get.
fn Notebook.note(edit self, boot: Int, quoted: Int, event: Str) -> Text {
  ends_exposure =
    event == "off" and @display is "expose" | "interrupted" and (boot, quoted) == @exposure
  if quoted < @number and not ends_exposure { return @order() }

  is_free = @display is "idle" | "finished"
  words = event.words().list()
  numbers = words.filter_map(word => word.to_int())
  match (words[0], @display[..]) {
    ("start", _) if is_free =>
      return @begin(boot, List.filled_by(numbers[2], n => ((10 * numbers[0]) << n, "")))
    ("print", _) if is_free => {
      total = @test.get(numbers[0]) else return "refused no-such-strip"
      var steps = List<(Int, Text)>()
      for at, stops in numbers[1..] {
        steps.push(
          if words[2 + 2 * at] == "dodge" {
            (total - (total + 1) / 2, " dodge")
          } else {
            ((total << stops) - total, " burn")
          }
        )
      }

      plain = total - steps.sum(((time, word)) => if word == " dodge" { time } else { 0 })
      if plain < 1 { return "refused bad-settings" }
      steps.insert(0, (plain, " plain"))
      return @begin(boot, steps)
    }
    ("off", _) if ends_exposure => {
      @done += 1
      if @steps[0].1 == "" { @test = @steps[..@done].map(((time, _)) => time) }
      @display = if @done == @steps.size { "finished" } else { "wait" }
    }
    ("poll", "expose") if boot != @exposure.0 => @display = "interrupted"
    ("poll" | "off", "wait" | "interrupted") if boot != @made_by => {}  // It's given again.
    ("poll" | "off", _) => return @order()
    ("press", "wait") | ("redo", "interrupted") => @display = "expose"
    ("drop", "wait") if @steps[@done].1 == " burn" => {
      @steps.remove(@done)
      if @done == @steps.size { @display = "finished" }
    }
    ("cancel", _) if not is_free => @display = "idle"
    else => return "refused wrong-key"
  }

  @new_order(boot)
}

type UpToThree = Int where 0 <= it <= 3
type Few = Int where 1 <= it <= 3
type Adjustment = dodge | burn(stops: Few)
type Adjustments = List<Adjustment> where it.size <= 4

type LateEvent = poll | off | press | redo | drop | cancel

// With `run`, the printer does what the display asks for, that many times over. With `late`, the
// network holds a report up while the timer reboots.
type Action =
  | start(seconds: Few, strips: Few)
  | print(strip: UpToThree, adjustments: Adjustments)
  | run(Few)
  | drop
  | cancel
  | reboot
  | late(event: LateEvent, reboots: Few)
  | restart

type Actions = List<Action> where it.size <= 40

fn Controller.compare_report(
  edit self,
  edit notebook: Notebook,
  boot: Int,
  quoted: Int,
  event: Str,
) {
  answer = notebook.note(boot, quoted, event)
  for _ in 0..2 {
    expect reply_to(edit self, "left {boot} {quoted} {event}")
      == "left {notebook.number} {answer}\n"
  }
}

// Compares a report that arrives at once.
fn Controller.compare(edit self, edit notebook: Notebook, event: Str) {
  Notebook { boot, number, .. } = notebook
  @compare_report(edit notebook, boot, number, event)
}

fn Controller.compare_reboot(edit self, edit notebook: Notebook) {
  notebook.boot += 1
  for _ in 0..2 { @compare(edit notebook, "poll") }
}

test "tests and prints in any order agree with a printer's notebook" (
  actions: Actions,
  keyed: Adjustments,
) with Journal = FakeJournal {} {
  var controller = Controller {}, notebook = Notebook {}

  // Random actions seldom get as far as a print's `wait`, so half of the runs begin at one.
  opening: List<Action> = if each(false, true) {
    [:start(1, 1), :run(1), :print(0, keyed), :run(1)]
  } else {
    []
  }

  ending: List<Action> = [
    :cancel,
    :print(0, []),
    :cancel,
    :print(1, [:dodge]),
    :cancel,
    :print(2, []),
  ]
  for action in opening + actions + ending {
    match action {
      :start(seconds, strips) => controller.compare(edit notebook, "start {seconds} 1 {strips}")
      :print(strip, adjustments) => {
        words =
          adjustments.map(step => if step is :burn(stops) { " burn {stops}" } else { " dodge 1" })
        controller.compare(edit notebook, "print {strip}{words.join("")}")
      }
      :run(turns) => for _ in 0..turns {
        event = match notebook.display {
          "wait" => "press"
          "interrupted" => "redo"
          else => "off"
        }

        controller.compare(edit notebook, event)
      }
      :drop => controller.compare(edit notebook, "drop")
      :cancel => controller.compare(edit notebook, "cancel")
      :reboot => controller.compare_reboot(edit notebook)
      :late(event, reboots) => {
        Notebook { boot, number, .. } = notebook
        for _ in 0..reboots { controller.compare_reboot(edit notebook) }
        controller.compare_report(edit notebook, boot, number, event.name)
      }
      :restart => controller = Journal.restart()
    }
  }
}
