// Judges what a simulated printer's paper got. It never looks at the controller.
import ./fake_darkroom { Sheet, sheets }
import ./fake_timer { Lighting, Timer }

fn sheet_of(lighting: Lighting) -> Sheet {
  sheets.first_where(sheet => sheet.times.size == lighting.strips)
    else panic("nobody set that sheet")
}

fn Lighting.ends_sheet(self) -> Bool { @ran_full_time and @strip == @strips - 1 }

// Returns the key that the printer pressed for this very exposure, when the display asked for it.
// The test fails if there was none.
fn Timer.key_for(self, lighting: Lighting, sheet: Sheet) -> Text {
  press = @keys.first_where(press => {
    press.boot == lighting.boot
      and press.sequence == lighting.sequence - 1
      and match press.display {
        "wait" => press.key == "press"
        "interrupted" => press.key == "redo"
        else => press.key == sheet.start_key
      }
  }) else panic("nobody pressed a key for order {lighting.sequence}")

  press.key
}

// Judges a printer's sheets only by the light that fell on them, and the keys that were pressed.
pub fn check_paper(timer: Timer) {
  for index, lighting in timer.paper {
    sheet = sheet_of(lighting)
    expect lighting.time == sheet.times[lighting.strip]
    expect lighting.kind == sheet.kinds.get(lighting.strip)
    key = timer.key_for(lighting, sheet)

    previous = timer.paper.get(index - 1)
    since = previous?.sequence else 0
    expect lighting.sequence > since
    pressed = timer.keys
      .filter(press => since <= press.sequence < lighting.sequence)
      .map(press => press.key)
    is_new_sheet = lighting.strip == 0
      and key != "press"
      and pressed.has(sheet.start_key)
      and ((previous?.ends_sheet() else true) or pressed.has("cancel"))
    if is_new_sheet { continue }

    // Otherwise it's the next strip of the same sheet, or the same strip again by Redo.
    before = previous else panic("the first light isn't a first strip")
    expect lighting.strips == before.strips
    if lighting.strip == before.strip {
      expect key == "redo"
    } else {
      expect lighting.strip == before.strip + 1 and before.ran_full_time
    }
  }

  for sheet in sheets {
    expect timer.paper.any(lighting => lighting.ends_sheet() and sheet_of(lighting) == sheet)
  }
}

// Each of this print's steps has a different time, by which a test can tell them apart.
const print_with_burns = Sheet {
  start_key: "print 0 burn 1 burn 1/2 dodge 1/3 burn 1/3 burn 1/6",
  times: ["0.8", "1.0", "0.4", "0.2", "0.3", "0.1"],
  kinds: ["plain", "burn", "burn", "dodge", "burn", "burn"],
}

pub const day_of_burns = [Sheet { start_key: "start 1 1 1", times: ["1.0"] }, print_with_burns]

// Counts the presses of a key that answered those orders. One that was given up doesn't count,
// unless the timer has no tags, since it may then have taken effect.
fn Timer.presses(self, key: Str, display: Str, from: Int, before: Int) -> Int {
  @keys.count(press => {
    press.key == key
      and press.display == display
      and from <= press.sequence < before
      and not (@uses_tags and @given_up.has(press))
  })
}

// Judges that print only by the light that fell on it, and the keys that were pressed. If the timer
// has tags and never reboots, each Drop that isn't refused takes out exactly one burn.
pub fn check_drops(timer: Timer) {
  Sheet { times, kinds, .. } = print_with_burns
  var next = 0, since = 0
  for lighting in timer.paper.filter(lighting => lighting.kind is not none) {
    _ = timer.key_for(lighting, print_with_burns)
    step = times.find(lighting.time) else panic("nobody set {lighting.time}")
    expect lighting.kind == kinds[step]
    if step < next {
      expect step == next - 1 and timer.presses("redo", "interrupted", since, lighting.sequence) > 0
    }

    check_left_out(timer, kinds[min(next, step)..step], since, lighting.sequence)
    next = step + 1
    since = lighting.sequence
  }

  check_left_out(timer, kinds[next..], since, Int.max_value())
}

fn check_left_out(timer: Timer, kinds: [Text], from: Int, before: Int) {
  drops = timer.presses("drop", "wait", from, before)
  expect kinds.all(kind => kind == "burn")
  expect if timer.uses_tags and timer.boot == 1 { kinds.size == drops } else { kinds.size <= drops }
}
