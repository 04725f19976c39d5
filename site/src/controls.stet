// The steps beside the plot.
import icons { Icon }
import ./sketchpad { Sketch }
import ./stencils { Stencil }

pub view DrawingStep() {
  <section class="step drawing-step">
    <header>
      <h2>"Doodle on the plot"</h2>
      <button
        class="ghost icon"
        aria-label="Undo"
        data-tip="Undo"
        disabled={not sketchpad.history.can_undo()}
        on.click={sketchpad.take_back()}
      >
        <Icon name={icons.undo_2}/>
      </button>
      <button
        class="ghost icon"
        aria-label="Erase the doodle"
        data-tip="Erase the doodle"
        disabled={sketchpad.sketch.doodle.is_empty()}
        on.click={sketchpad.replace_with(Sketch {})}
      >
        <Icon name={icons.eraser}/>
      </button>
    </header>
    <p class="muted">"Use as many strokes as you like, and tap for an eye. Or borrow a shape:"</p>
    <div class="stencils">
      for stencil in Stencil.all { <StencilButton stencil={stencil}/> }
    </div>
  </section>
}

view StencilButton(stencil: Stencil) {
  <button
    aria-label={stencil.title}
    data-tip={stencil.title}
    on.click={sketchpad.replace_with(Sketch.of(stencil))}
  >
    <svg viewBox="-2.2 -2.2 4.4 4.4" aria-hidden="true">
      for i, stroke in stencil.doodle().strokes key i {
        <polyline points={stroke.map(point => "{point.x},{-point.y}").join(" ")}/>
      }
    </svg>
  </button>
}
