// What the witness draws: a face in which some features may be left blank.
import ./face { Face, Feature, Level, plain_face, steps_between }

pub const least_drawn = 3

// A blank is none. It has no level, so nothing that's given a portrait can be swayed by an old one.
pub data Portrait { levels: [Level?; 10] }
  where levels.count(level => level is not none) >= least_drawn

pub fn Portrait.new(face: Face) -> Portrait {
  claim every feature: Feature { result.level(feature) == some(face.level(feature)) }

  var levels: [Level?; 10] = [none; 10]
  for at, level in face.levels { levels[at] = level }
  Portrait { levels }
}

pub const plain_portrait = Portrait(plain_face)

pub fn Portrait.level(self, feature: Feature) -> Level? { @levels[Int(feature)] }

pub fn Portrait.is_blank(self, feature: Feature) -> Bool { @level(feature) is none }

pub fn Portrait.blanks(self) -> List<Feature> {
  claim every feature: Feature { result.has(feature) == @is_blank(feature) }

  Feature.all.filter(feature => @is_blank(feature))
}

pub fn Portrait.drawn(self) -> List<Feature> {
  Feature.all.filter(feature => not @is_blank(feature))
}

pub fn Portrait.has_blanks(self) -> Bool { Feature.all.any(feature => @is_blank(feature)) }

// A blank stays blank.
pub fn Portrait.adjusted(self, feature: Feature, level: Level) -> Portrait {
  claim every other: Feature {
    result.level(other)
      == if other == feature and not @is_blank(feature) { some(level) } else { @level(other) }
  }

  var levels = @levels
  if not @is_blank(feature) { levels[Int(feature)] = level }
  Portrait { levels }
}

// A blank can always be brought back, but the last few features can't be blanked.
pub fn Portrait.can_switch(self, feature: Feature) -> Bool {
  claim result == (@is_blank(feature) or Feature.all.count(other => @is_blank(other)) < 7)

  @is_blank(feature) or @levels.count(level => level is not none) > least_drawn
}

// Blanks a feature that's drawn, or draws a blank one at `level`.
pub fn Portrait.switched(self, feature: Feature, level: Level) -> Portrait {
  require @can_switch(feature)
  claim result.level(feature) == if @is_blank(feature) { some(level) } else { none }
  claim every other: Feature { other == feature or result.level(other) == @level(other) }

  var levels = @levels
  levels[Int(feature)] = if @is_blank(feature) { some(level) } else { none }
  Portrait { levels }
}

// Returns the portrait with each blank as it is in `other`.
pub fn Portrait.filled_from(self, other: Face) -> Face {
  claim every feature: Feature {
    result.level(feature) == (@level(feature) else other.level(feature))
  }

  var levels = other.levels
  for at, level in @levels {
    if level is some(drawn) { levels[at] = drawn }
  }

  Face { levels }
}

pub fn Portrait.steps_in(self, feature: Feature, face: Face) -> Int {
  claim result == match @level(feature) {
    some(level) => max(level, face.level(feature)) - min(level, face.level(feature))
    none => 0
  }

  level = @level(feature) else return 0
  (level - face.level(feature)).abs()
}

// This is Dot's count, in which a blank adds nothing.
pub fn Portrait.drawn_steps_to(self, face: Face) -> Int {
  claim result == range_list(0, 10).sum(i => {
    if @levels[i] is some(level) { (level - face.levels[i]).abs() } else { 0 }
  })

  claim result >= 0
  claim if not @has_blanks() { result == steps_between(@filled_from(plain_face), face) }

  Feature.all.sum(feature => @steps_in(feature, face))
}
