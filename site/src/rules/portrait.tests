import ../helpers/notation { digits, face_of, portrait_of }

test "steps are counted on just the features that are drawn" {
  dev = face_of("2001653121")
  expect portrait_of("2102114455").drawn_steps_to(dev) == 22
  expect portrait_of("2102??????").drawn_steps_to(dev) == 2
  expect portrait_of("4??5?3????").drawn_steps_to(dev) == 8
}

test "a blank can be filled from another face, but not adjusted" {
  portrait = portrait_of("4??5?3????")
  expect digits(portrait.filled_from(face_of("0123456012"))) == "4125436012"
  expect portrait.adjusted(:curls, 6).adjusted(:head, 0) == portrait_of("4??0?3????")
}
