// Enter or Space on a button sends a click too, but one that the browser doesn't count.
pub fn is_by_keyboard(click: PointerEvent) -> Bool { click.click_count == 0 }
