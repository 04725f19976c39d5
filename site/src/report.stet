// Says what the dots are doing, and how well they've done it.
import icons { Icon }
import widgets/dialog
import ./fit { Verdict }
import ./picture { Exhibit, Picture }
import ./sketchpad
import ./studio

live headline: Text = match (studio.stage.activity, studio.subject) {
  (:tailoring(_, _, _), _) => "Shifting and stretching…"
  (:creeping(_, _), _) => "Creeping…"
  (:morphing(_, _), _) => "Morphing…"
  (:resting, :sketch) => if sketchpad.lines.is_empty() {
    "Waiting for a doodle"
  } else {
    "Ready to coax"
  }
  (:resting, :original) => "The original data"
  (:resting, :picture(shown)) => "{shown.picture.title}: {shown.fit.verdict().title.lower_ascii()}"
}

live verdict: Verdict? = match studio.subject {
  :picture(shown) if not studio.is_moving => shown.fit.verdict()
  else => none
}

pub view Report() {
  <section
    class="report"
    class.good={@verdict == :good}
    class.rough={@verdict == :rough}
    class.poor={@verdict == :poor}
  >
    <h2 aria-live="polite">{@headline}</h2>
    match studio.stage.activity {
      :tailoring(_, _, _) => <p>
        "The dots can’t change their figures, so first the doodle has to suit them."
      </p>
      :creeping(_, herd) | :morphing(_, herd) => {
        <p>"Each move slides three dots, and is accepted only if all five figures still match."</p>
        <p class="tally">
          "{herd.accepted.with_commas()} accepted, {herd.refused.with_commas()} refused"
        </p>
      }
      :resting => match studio.subject {
        :sketch => <p>
          "Could these dots take another shape, and keep all five figures? Draw over them, then press "
          <b>"Coax the dots"</b> "."
        </p>
        :original => <p>"Every dot is back where it began. The five figures never moved."</p>
        :picture(shown) => <FitReport exhibit={shown}/>
      }
    }
  </section>
}

view FitReport(exhibit: Exhibit) {
  fit = exhibit.fit

  <p>
    <b>"{fit.dots_on_lines.with_commas()} of {fit.dot_count.with_commas()}"</b>
    " dots are on the lines, and "
    <b>"{fit.percent_covered}%"</b>
    " of the doodle has a dot nearby."
  </p>
  if exhibit.excuse() is some(excuse) { <p>{excuse}</p> }
  if not studio.is_touring {
    <PictureButtons key={exhibit.picture.id} picture={exhibit.picture}/>
  }
}

view PictureButtons(picture: Picture) {
  var is_renaming = false

  <div class="buttons">
    <button class="ghost small" on.click={@is_renaming = true}>
      <Icon name={icons.pencil}/>"Rename"
    </button>
    <button class="ghost small" on.click={studio.delete(picture)}>
      <Icon name={icons.trash_2}/>"Delete"
    </button>
  </div>
  if @is_renaming {
    <RenameDialog picture={picture} on.close={@is_renaming = false}/>
  }
}

view RenameDialog(picture: Picture, on.close) {
  var title = picture.title

  <dialog.Dialog aria-label="Rename the picture" on.close={on.close()}>
    <form
      on.submit={
        studio.rename(picture, @title.trim())
        on.close()
      }
    >
      <label>"Name" <input autofocus maxlength="30" value={edit @title}/></label>
      <footer>
        <button type="button" on.click={on.close()}>"Cancel"</button>
        <button class="primary" disabled={@title.is_blank()}>"Save"</button>
      </footer>
    </form>
  </dialog.Dialog>
}
