// The finished description, and the buttons that copy it.
import icons { Icon }
import widgets/toasts
import ./desk
import ./export
import ./numbering { Scheme }
import ./settings

pub view Copying() {
  live text = export.text(desk.current, settings.scheme)

  <div class="copying">
    <div class="schemes" role="group" aria-label="Numbering">
      for scheme in Scheme.all {
        <button
          class="plain scheme"
          aria-label={scheme.title}
          aria-pressed={scheme == settings.scheme}
          on.click={settings.set_scheme(scheme)}
        >
          <b>{scheme.title}</b><span>{scheme.example}</span>
        </button>
      }
    </div>
    <textarea aria-label="Numbered text" readonly value={@text}></textarea>
    if not desk.findings.is_empty() {
      <p class="caution">
        <Icon name={icons.triangle_alert}/>
        "The new numbers hide {desk.findings.size.with_noun("thing", "things")} still to check."
      </p>
    }
    <div class="row">
      <button class="primary" on.click={copy_out(@text, "the numbered text")}>
        <Icon name={icons.clipboard}/>"Copy text"
      </button>
      <button on.click={copy_out(export.html(desk.current, settings.scheme), "the HTML")}>
        <Icon name={icons.code}/>"Copy HTML"
      </button>
      <small>"Both have every line. Only HTML can keep the folds."</small>
    </div>
  </div>
}

action copy_out(content: Text, name: Text) {
  queue if running

  if await Clipboard.write(content) {
    toasts.show("Copied {name}.", kind: :success)
  } else {
    toasts.show("This browser wouldn't copy it. Select the text and copy it by hand.", kind: :error)
  }
}
