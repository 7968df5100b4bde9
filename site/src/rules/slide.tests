import json { Json }
import ./flight { Launch }

fn slide_at(notch: Notch, before: Before) -> Slide {
  seed = Seed { launch: Launch { x: 0.5, speed: 1.5 }, period: 2.5 }
  Slide { setting: Setting { start: PathId { notch, seed }, stop: 3 }, seed, name: "Bean", before }
}

data Kept is Json { slide: Slide }

const seed_text = `{"launch":{"x":0.5,"speed":1.5},"period":2.5}`

fn setting_text(notch: Notch) -> Text {
  `{"start":{"notch":` + "{notch}" + `,"seed":` + seed_text + `},"stop":3}`
}

fn step_text(notch: Notch) -> Text {
  `{"slid":[` + "{setting_text(notch)},{seed_text}" + `,"Bean"]}`
}

fn slide_text(more: Str) -> Text {
  `{"slide":{"setting":` + setting_text(9) + `,"seed":` + seed_text + `,"name":"Bean"` + more + "}}"
}

test "whatever came before a slide is saved and read in the form that it always had" {
  cases: List<(Before, Text)> = [
    (:forgotten, ""),
    (:unslid, `"unslid"`),
    (:slid(slide_at(1, :forgotten)), step_text(1)),
    (:slid(slide_at(1, :unslid)), step_text(1) + `,"unslid"`),
    (:slid(slide_at(1, :slid(slide_at(2, :forgotten)))), step_text(1) + "," + step_text(2)),
  ]

  for (before, steps) in cases {
    (kept, text) = (Kept { slide: slide_at(9, before) }, slide_text(`,"before":[` + steps + "]"))
    expect json.encode(kept) == text and json.decode<Kept>(text) == kept
  }
}

test "a slide that was saved before slides could be undone has forgotten what came before it" {
  expect json.decode<Kept>(slide_text("")).slide == slide_at(9, :forgotten)
}
