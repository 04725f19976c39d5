import test_tabs { TestColor, css }
import ./helpers { cloud_of }
import ./page_helpers {
  choose_sample, color_at, dot_green, download, make_picture, open_page, plot_pairs,
}

with test_tabs

const open_sea = TestColor { r: 8, g: 35, b: 58, a: 255 }
const stray_red = TestColor { r: 255, g: 107, b: 107, a: 255 }

test "the line of best fit and the ellipse lean the way that the correlation does" {
  tab = open_page()
  plot_pairs(tab, "1,50\n2,10\n3,30")

  // They're dashed, so each is looked for at several places. The correlation is -0.5.
  xs = [1.40, 1.42, 1.44, 1.46]
  expect xs.any(x => color_at(tab, x, -0.5 * x) != open_sea)
  expect xs.all(x => color_at(tab, x, 0.5 * x) == open_sea)
  expect xs.any(x => color_at(tab, x, -0.5 * x - (3.0 - 0.75 * x * x).sqrt()) != open_sea)
  expect xs.all(x => color_at(tab, x, 0.5 * x + (3.0 - 0.75 * x * x).sqrt()) == open_sea)
}

test "the dots that the report counts as off the lines are the red ones" {
  set_time_limit(2m)
  tab = open_page()
  plot_pairs(tab, List.filled_by(15, i => "{i},{i + i % 3 * 4}").join("\n"))
  tab.click("Lean it to suit the correlation")
  make_picture(tab, "Target")
  colors = points_of(cloud_of(download(tab))).map(point => color_at(tab, point.x, point.y))
  greens = colors.count(color => color == dot_green)
  expect 0 < greens < 10 and colors.count(color => color == stray_red) == 15 - greens
  expect tab.texts(css(".report b"))[0] == "{greens} of 15"
}

test "each thumbnail shows its own dots" {
  set_time_limit(2m)
  tab = open_page()
  choose_sample(tab, :anscombe)
  original = download(tab)
  make_picture(tab, "Heart")
  heart = download(tab)
  for (number, file, is_its_own) in [(1, original, true), (2, heart, true), (2, original, false)] {
    canvas = css(".gallery li:nth-child({number}) canvas")
    scale = tab.bounding_box(canvas).width / 5.0
    has_every_dot = points_of(cloud_of(file)).all(point => {
      tab.color_at(canvas, (2.5 + point.x) * scale, (2.5 - point.y) * scale) == dot_green
    })

    expect has_every_dot == is_its_own
  }
}

test "a line of sorted dots shows on the plot" {
  set_time_limit(2m)
  tab = open_page()
  plot_pairs(tab, List.filled_by(2_000, i => "{i},{2 * i}").join("\n"))
  expect List.filled_by(20, i => F64(i) / 20.0).count(x => color_at(tab, x, x).g > 160) >= 10
}

test "dots show on the plot and its thumbnail, however many there are and in whatever order" {
  set_time_limit(2m)
  count = each(300, 2_000)
  leap = each(1, -1, 2, 777)
  lines = List.filled_by(count, i => {
    x = (i * leap).floor_mod(count)
    "{x},{(2 * x - count).abs()}"
  })

  tab = open_page()
  tab.click("Erase the doodle")
  plot_pairs(tab, lines.join("\n"))
  centers = points_of(cloud_of(lines.join("\n")))
  for canvas in [css("#plot"), css(".gallery canvas")] {
    scale = tab.bounding_box(canvas).width / 5.0
    brightness = List.filled_by(20, i => centers[i * count / 20]).sum(point => {
      Int(tab.color_at(canvas, (2.5 + point.x) * scale, (2.5 - point.y) * scale).g)
    })

    // A thumbnail's dots are small enough to blur, so this asks only that they're mostly bright.
    expect brightness / 20 > (Int(dot_green.g) + open_sea.g) / 2
  }
}
