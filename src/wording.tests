import ./compiler { compile }
import ./fixtures { gusts }

fn when_y_exists(body: Str) -> Text {
  function = compile("""
    {gusts}
    block above(wind: real) -> (high: bool) \{ high = wind > 25 }
    block main(wind: real, fresh: bool, on: bool) -> (y: real?) \{ {body} }
    """)
  function.signals[function.outputs[0]].rate_in_words
}

test "a copy that exists just when its original does gives its name, even after a slower copy" {
  copies = "alarm = strong when fresh; strong = above(wind); y = wind when not strong"
  expect when_y_exists(copies) == "when not strong"
  expect when_y_exists("when on \{ {copies} }") == "when on and not strong"
}

test "a slower copy only gives its name after the conditions that make it exist" {
  call = "alarm, peak = gusts(wind, fresh)"
  expect when_y_exists("{call}; y = wind when alarm") == "when fresh and alarm"
  expect when_y_exists("{call}; y = peak when not fresh") == "when not fresh and gusts#1.high"
  expect when_y_exists("{call}; y = peak when on") == "when on and gusts#1.high"
}
