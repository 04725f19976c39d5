// The steps beside the plot.
import icons { Icon }
import ./lettering { lettered, max_letters }
import ./sketchpad { Sketch }
import ./stencils { Stencil }
import ./studio

pub view DrawingStep() {
  <section class="step drawing-step">
    <header>
      <h2>"Doodle on the plot"</h2>
      <button
        class="ghost icon"
        aria-label="Undo"
        data-tip="Undo"
        disabled={not sketchpad.history.can_undo()}
        on.click={studio.undo()}
      >
        <Icon name={icons.undo_2}/>
      </button>
      <button
        class="ghost icon"
        aria-label="Erase the doodle"
        data-tip="Erase the doodle"
        disabled={sketchpad.sketch.doodle.is_empty()}
        on.click={studio.erase()}
      >
        <Icon name={icons.eraser}/>
      </button>
    </header>
    <p class="muted">"Use as many strokes as you like, and tap for an eye. Or borrow a shape:"</p>
    <div class="stencils">
      for stencil in Stencil.all { <StencilButton stencil={stencil}/> }
    </div>
    <WordForm/>
  </section>
}

view WordForm() {
  var typed = ""
  live word = @typed.trim().upper_ascii()
  live doodle = lettered(@word)

  <form
    class="word"
    on.submit={if @doodle is some(doodle) { studio.coax_into(Sketch { doodle, title: @word }) }}
  >
    <input
      aria-label="A short word"
      placeholder="Or type a short word"
      maxlength={max_letters}
      autocomplete="off"
      value={edit @typed}
    />
    <button disabled={@doodle is none}>"Spell it"</button>
  </form>
  if @doodle is none and not @word.is_empty() {
    <p class="danger" role="alert">"Use only A to Z and 0 to 9."</p>
  }
}

view StencilButton(stencil: Stencil) {
  <button
    aria-label={stencil.title}
    data-tip={stencil.title}
    on.click={studio.coax_into(Sketch.of(stencil))}
  >
    <svg viewBox="-2.2 -2.2 4.4 4.4" aria-hidden="true">
      for i, stroke in stencil.doodle().strokes key i {
        <polyline points={stroke.map(point => "{point.x},{-point.y}").join(" ")}/>
      }
    </svg>
  </button>
}

// One button takes the doodle through each stage, so that it keeps the keyboard's focus.
table NextStep | label: Str {
  coax         | "Coax the dots"
  wait         | "Fitting the doodle…"
  stop         | "Stop here"
  edit_again   | "Back to my last doodle"
}

live next_step: NextStep = match (studio.stage.activity, studio.subject) {
  (:tailoring(_, _, _), _) => :wait
  (:creeping(_, _), _) => :stop
  (_, :sketch) => :coax
  else => if sketchpad.sketch.doodle.is_empty() { :coax } else { :edit_again }
}

fn take_next_step() {
  match @next_step {
    :coax => studio.coax()
    :wait => return
    :stop => studio.stop_early()
    :edit_again => studio.show_sketch()
  }
}

pub view CoaxingStep() {
  <section class="step coaxing-step">
    <button
      class="next"
      class.primary={@next_step == :coax}
      aria-disabled={@next_step == :wait}
      disabled={sketchpad.sketch.doodle.is_empty()}
      on.click={take_next_step()}
    >
      {@next_step.label}
    </button>
    <label>
      <input
        type="checkbox"
        role="switch"
        checked={studio.may_lean}
        on.change={studio.allow_leaning(checked)}
      />
      "Lean it to suit the correlation"
    </label>
  </section>
}
