import ./fixtures { item }

test "a step is explained in long form, even if it moves a short one" {
  step = Step { number: 1, erase: item(725272730706).barcode, add: item(885909950805) }
  expect explain_step(step) == "page 1: erase 0725272730706, add 0885909950805"
}
