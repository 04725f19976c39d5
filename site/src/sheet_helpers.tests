import json
import test_tabs { BrowserTab, css, role }
import ./dataset { Dataset }
import ./doodle { Doodle }
import ./page_helpers { make_picture, open_page }
import ./picture { Picture }

// Anscombe's eleven dots are the quickest to coax.
pub fn page_with(stencils: [Str]) -> BrowserTab {
  tab = open_page()
  tab.type("Data", "3")
  for stencil in stencils { make_picture(tab, stencil) }

  tab
}

// Saves "Copy 1", "Copy 2" and so on, as another tab would. Each starts at another of the dots.
pub fn store_copies(tab: BrowserTab, dataset: Dataset, count: Int) {
  for number in 1..=count {
    start = number % dataset.dots.size
    picture = Picture {
      id: "copy-{number}",
      title: "Copy {number}",
      made_at: Moment.from_ms(number),
      scales: dataset.scales,
      dots: dataset.dots[start..] + dataset.dots[..start],
      doodle: Doodle {},
      ending: :upright,
    }

    tab.store_file("pictures/{picture.id}", json.encode(picture).bytes)
  }
}

pub fn headings(tab: BrowserTab) -> List<Text> { tab.texts(css(".panel h3")) }
pub fn toggle(tab: BrowserTab, title: Str) { tab.click(role(:checkbox, title)) }
pub fn is_ticked(tab: BrowserTab, title: Str) -> Bool { tab.is_checked(role(:checkbox, title)) }
