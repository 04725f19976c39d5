// The original data and the pictures that have been made from it, to morph between.
import browser
import icons { Icon }
import ./binder
import ./cloud { Cloud }
import ./painter { Painter }
import ./picture { Picture }
import ./plane { points_of, reach_for }
import ./sheet
import ./studio

pub view Gallery() {
  <section class="step gallery">
    <header>
      <h2>"Gallery"</h2>
      <button class="small" disabled={studio.pictures.is_empty()} on.click={studio.toggle_tour()}>
        if studio.is_touring {
          <Icon name={icons.pause}/>"Pause"
        } else {
          <Icon name={icons.play}/>"Play all"
        }
      </button>
    </header>
    <ul>
      <Tile
        title="Original"
        cloud={studio.original}
        is_current={studio.subject is :original}
        on.pick={studio.visit(:original)}
      ></Tile>
      for picture in studio.pictures { <PictureTile picture={picture}/> }
    </ul>
    <p class="muted">
      if studio.pictures.is_empty() {
        "Each picture that you make is saved here."
      } else {
        "These all have the same five figures. Pick one to morph into it."
      }
    </p>
    <button disabled={studio.pictures.is_empty() or binder.is_loading} on.click={sheet.open()}>
      <Icon name={icons.layout_grid}/>"Class sheet"
    </button>
  </section>
}

view PictureTile(picture: Picture) {
  // This is live so that a picture isn't measured again whenever another is saved.
  live exhibit = picture.exhibit(studio.original)

  shown = @exhibit else return
  verdict = shown.fit.verdict()

  <Tile
    title={picture.title}
    cloud={shown.cloud}
    is_current={studio.shown_id == picture.id}
    on.pick={studio.visit(:picture(shown))}
  >
    if verdict != :good {
      <span class="flag" class.poor={verdict == :poor}>{verdict.title}</span>
    }
  </Tile>
}

view Tile(title: Str, cloud: Cloud, is_current: Bool, children: view(), on.pick) {
  <li>
    <button class="plain" aria-current={is_current} on.click={on.pick()}>
      <canvas
        key={cloud.dots}
        width="240"
        height="240"
        aria-hidden="true"
        on.mount={paint_thumbnail(element, cloud)}
      ></canvas>
      <span class="title">{title}</span>
      children()
    </button>
  </li>
}

fn paint_thumbnail(canvas: HTMLCanvasElement, cloud: Cloud) {
  points = points_of(cloud)
  painter = Painter.wiping(canvas, reach_for(points)) else return
  painter.dots(points, _ => false)
}
