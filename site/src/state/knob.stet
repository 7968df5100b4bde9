// The mass dial, which can be turned by hand or left to turn by itself.
import ./studio
import ./weaver
import ../rules/worlds { last_notch }

pub var is_sweeping = false
var direction = 1

// Taking hold of the dial stops it from turning by itself.
pub fn turn_to(notch: Int) {
  @is_sweeping = false
  studio.set_notch(notch.clamp(0, last_notch))
}

pub fn stop_sweep() { @is_sweeping = false }

pub fn toggle_sweep() { @is_sweeping = not @is_sweeping }

// This waits for each notch to be drawn, so a slow device goes slowly rather than skipping.
task sweep {
  run while @is_sweeping

  loop {
    await sleep(50ms)
    await until weaver.is_up_to_date
    _ = await Window.next_frame()
    if studio.notch == last_notch { @direction = -1 }
    if studio.notch == 0 { @direction = 1 }
    studio.set_notch(studio.notch + @direction)
  }
}
