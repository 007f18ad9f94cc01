// A yes-or-no question about a list of things. `dialog.confirm` would run them into one paragraph.
import widgets/dialog

pub view ListQuestion(
  title: Str,
  lines: List<Text>,
  accept: Str,
  on.accept,
  on.cancel,
  detail: Str = "",
  is_destructive: Bool = false,
) {
  <dialog.AlertDialog aria-label={title} class="question" on.close={on.cancel()}>
    <div class="stack">
      <h2>{title}</h2>
      if not detail.is_empty() { <p class="muted">{detail}</p> }
      if not lines.is_empty() {
        <ul class="lines">
          for at, line in lines key at { <li>{line}</li> }
        </ul>
      }
      <div class="row">
        <button type="button" class="end" on.click={on.cancel()} autofocus>"Cancel"</button>
        <button
          type="button"
          class={if is_destructive { "danger" } else { "primary" }}
          on.click={on.accept()}
        >
          {accept}
        </button>
      </div>
    </div>
  </dialog.AlertDialog>
}
