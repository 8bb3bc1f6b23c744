// The panel beside the work: the hat in the chosen size, its measurements and its yarns.
import ./design { Design, Yarn, max_hat_name }
import ./hat { Hat }
import ./sizing { Fit }
import ./studio
import ./warnings

// With `rounds_done`, the hat is drawn only as far as it has been knitted.
pub view Preview(rounds_done: Size?) {
  <aside aria-label="Your hat">
    <div class="stage" class.unsound={not studio.is_sound}>
      <input
        class="name"
        aria-label="Name of the hat"
        data-tip="Rename"
        maxlength={max_hat_name}
        value={studio.design.name}
        on.change={
          if not value.is_blank() {
            studio.change(Design { ..studio.design, name: value.trim() })
          }
        }
      />
      if studio.fit is some(fit) {
        <Hat
          design={studio.design}
          fit={fit}
          rounds_done={rounds_done}
          aria-label="The hat in size {studio.size.name}"
        />
      } else {
        <p class="muted">"Type a few stitches, and your hat will appear here."</p>
      }
    </div>
    <div class="sizes" role="group" aria-label="Size">
      for index, size in studio.design.sizes key index {
        <button aria-pressed={index == studio.size_index} on.click={studio.choose_size(index)}>
          {size.name}
        </button>
      }
    </div>
    if studio.fit is some(fit) { <Figures fit={fit}/> }
    <Yarns
      title="Main"
      chosen={studio.design.main}
      on.choose={studio.change(Design { ..studio.design, main: value })}
    />
    <Yarns
      title="Contrast"
      chosen={studio.design.contrast}
      on.choose={studio.change(Design { ..studio.design, contrast: value })}
    />
  </aside>
}

view Figures(fit: Fit) {
  <dl class="figures">
    <div>
      <dt>"Around"</dt>
      <dd>"{fit.circumference} in"</dd>
      <dd>{fit.repeats.around.with_noun("repeat", "repeats")}</dd>
    </div>
    <div>
      <dt>"Height"</dt><dd>"{fit.height} in"</dd><dd>{fit.rounds.with_noun("round", "rounds")}</dd>
    </div>
    <div>
      <dt>"Cast on"</dt><dd>"{fit.stitches}"</dd><dd>"for a head of {studio.size.head} in"</dd>
    </div>
  </dl>

  for warning in warnings.for_size(studio.design, studio.size, fit) key warning.label() {
    <p class="alert warning"><span><b>{warning.label()}</b> ". {warning.note()}"</span></p>
  }
}

view Yarns(title: Str, chosen: Yarn, on.choose: Yarn) {
  <div class="yarns" role="group" aria-label="{title} color">
    <span>{title}</span>
    for yarn in Yarn.all {
      <button
        class="plain"
        style.--yarn={yarn.color}
        aria-label="{title} color: {yarn.label}"
        aria-pressed={yarn == chosen}
        data-tip={yarn.label}
        on.click={on.choose(yarn)}
      ></button>
    }
  </div>
}
