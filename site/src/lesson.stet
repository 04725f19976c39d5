// The explanation under the plot.
import ./stencils { Stencil }

pub view Lesson() {
  <section class="lesson">
    <article>
      <svg viewBox="-60 -32 120 64" aria-hidden="true">
        <ellipse class="dashed" rx="48" ry="22" transform="rotate(-18)"/>
        <path class="dashed" d="M -58 14.5 L 58 -14.5"/>
        <path d="M -4 0 H 4 M 0 -4 V 4"/>
      </svg>
      <h2>"What five figures can see"</h2>
      <p>
        "The means say where the middle is, and the spreads, or standard deviations, say how wide and how tall. The correlation says how it leans. That makes one oval and one line of best fit, which are dashed on the plot and never move."
      </p>
    </article>
    <article>
      <svg viewBox="-60 -32 120 64" aria-hidden="true">
        <ellipse class="dashed" rx="48" ry="24"/>
        for third in 0..3 {
          <circle class="orbiting" r="4" style.animation-delay="{-2 * third}s"/>
        }
      </svg>
      <h2>"How the dots slip past them"</h2>
      <p>
        "Any three dots sit on an oval of their own, a third of a turn apart. Slide all three around it, and whatever one adds to a figure, the other two take away. Tens of thousands of tiny slides make a picture."
      </p>
    </article>
    <article>
      <svg viewBox="-60 -32 120 64" aria-hidden="true">
        for i, spot in Stencil.dolphin.doodle().even_spots(80) key i {
          <circle cx={spot.x * 16.0} cy={spot.y * -16.0} r="1.1"/>
        }
      </svg>
      <h2>"So plot it first"</h2>
      <p>
        "A summary that can’t tell a blob from a dolphin can hide a curve, a cluster or a typo too. Frank Anscombe made the point in 1973 with four small plots, and Justin Matejka and George Fitzmaurice made it in 2017 with Alberto Cairo’s dinosaur."
      </p>
    </article>
  </section>
}
