// The first screen, where a description is pasted.
import icons { Icon }
import ./desk
import ./line_text { Guides, LineText }
import ./outline
import ./samples
import ./saving

const previewed_lines = 12

pub view Start() {
  var pasted = copy saving.pasted
  live found = outline.read(@pasted)

  task keep_draft {
    restart on @pasted

    saving.set_pasted(@pasted)
  }

  fn open() {
    desk.open(@pasted)
    saving.set_pasted("")
  }

  <main class="start">
    <header>
      <h1>"Find the outline in a wall of text"</h1>
      <p>
        "Paste a seller's description, with all its digits, Korean letters, circles and stars. "
        "Get back its nesting, fold it to suit a phone, and copy it out numbered one way."
      </p>
    </header>
    <form on.submit={open()}>
      <label>
        "The seller's description"
        <textarea
          autofocus
          spellcheck="false"
          placeholder="Paste it here. It might look like this:\n{samples.teaser}"
          value={edit @pasted}
        ></textarea>
      </label>
      <div class="row">
        <button class="primary" disabled={@found.lines.is_empty()}>
          "Find the outline" <Icon name={icons.arrow_right}/>
        </button>
        <button type="button" on.click={desk.open(samples.korean)}>"Try a Korean sample"</button>
        <button type="button" on.click={desk.open(samples.english)}>"Try it in English"</button>
      </div>
    </form>
    if @found.lines.is_empty() {
      <Glimpse title="What the example becomes" of={outline.read(samples.teaser)}/>
    } else {
      <Glimpse title="{@found.lines.size.with_noun("line", "lines")} found" of={@found}/>
    }
    <Promises/>
  </main>
}

view Glimpse(title: Str, of: outline.Outline) {
  <section class="glimpse">
    <h2>{title}</h2>
    <div class="sheet">
      for line in of.lines[..min(of.lines.size, previewed_lines)] {
        <div class="line">
          <Guides depth={line.depth}/>
          <LineText of={of} line={line} keeps_a_figure={of.entry(line).has_kept_figure()}/>
        </div>
      }
    </div>
  </section>
}

view Promises() {
  <ul class="promises">
    <li>
      <Icon name={icons.whole_word}/><b>"Every word survives"</b>"Only list markers are replaced."
    </li>
    <li><Icon name={icons.ruler}/><b>"1.5kg stays 1.5kg"</b>"A measurement is never numbering."</li>
    <li><Icon name={icons.pin}/><b>"Your depths stay put"</b>"Nothing overrules a correction."</li>
    <li>
      <Icon name={icons.star}/><b>"Essentials stay in view"</b>"They show through every fold."
    </li>
  </ul>
}
