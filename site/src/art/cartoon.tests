import ../rules/face { Feature, Level }

// A level that looked like its neighbor would cost the witness a step that they couldn't have seen.
test "every level of every feature is drawn differently" (face: Face) {
  for feature in Feature.all {
    var looks = Set<Text>()
    for level in 0..=6 { looks.add(look_of(face.adjusted(feature, Level(level)))) }
    expect looks.size == 7
  }
}

fn look_of(face: Face) -> Text {
  build = Build(face)
  [
    build.head(),
    build.hair(),
    build.mouth(),
    freckles(face),
    "{build.eye_radius} {build.brow_thickness} {build.nose_radius} {build.ear_radius}",
    "{hair_colors[face.level(:hair_color)]}",
  ].join(" ")
}
