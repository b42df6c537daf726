// The question that's asked before a ride is thrown away.
import widgets/dialog { AlertDialog }
import ../state/clicks { is_by_keyboard }

const question = "Leave this ride for a new one?"

// This is longer than any double tap.
const time_to_read = 1200ms

// Start over can appear under the finger that pressed New ride, so it waits until that has stopped
// tapping. Keys needn't wait, since the focus starts on Cancel.
pub view Question(on.answer: Bool) {
  var is_ready = false
  var hasty_touches = 0

  task wait_for_the_reader {
    restart on @hasty_touches

    await sleep(time_to_read)
    @is_ready = true
  }

  fn keep_waiting() {
    if not @is_ready { @hasty_touches += 1 }
  }

  <AlertDialog aria-label={question} on.close={on.answer(false)}>
    <h2>{question}</h2>
    <footer>
      <button autofocus on.click={on.answer(false)}>"Cancel"</button>
      <button
        class="primary"
        aria-disabled={not @is_ready}
        on.pointerdown={keep_waiting()}
        on.pointerup={keep_waiting()}
        on.click={if @is_ready or is_by_keyboard(event) { on.answer(true) }}
      >
        "Start over"
      </button>
    </footer>
  </AlertDialog>
}
