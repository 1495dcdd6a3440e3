// A form can stay open while the garden changes, so it saves only the fields that she has changed.
import ./settings { Radio }

// What a field saves, given what it opened with, what's in it, and what the garden has by now.
pub fn merged<T: Equal + Copy>(opened: T, entered: T, current: T) -> T {
  if entered == opened { current } else { entered }
}

pub fn merged_radio(opened: Radio, entered: Radio, current: Radio) -> Radio {
  Radio {
    send_uah: merged(opened.send_uah, entered.send_uah, current.send_uah),
    receive_uah: merged(opened.receive_uah, entered.receive_uah, current.receive_uah),
    sleep_ua: merged(opened.sleep_ua, entered.sleep_ua, current.sleep_ua),
  }
}
