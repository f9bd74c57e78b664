// An area is identified by its path from the nation down, as in "lk.ratnapura.elapatha.niriella".
// So whether one area is inside another never depends on stored data.
import ./names { is_code }

pub type Level = nation | district | division | village

// The parts below the area's own level are empty. Areas sort with each before the places inside it.
pub data Area { district: Text = "", division: Text = "", village: Text = "" }
  where (district != "" or division == "") and (division != "" or village == "")

pub Area is Ordered

const nation_code = "lk"

pub fn Area.level(self) -> Level {
  if @village != "" { return :village }
  if @division != "" { return :division }
  if @district != "" { :district } else { :nation }
}

// Returns the area that this one is directly inside, or none for the nation.
pub fn Area.parent(self) -> Area? {
  match @level() {
    :nation => none
    :district => Area {}
    :division => Area { district: @district }
    :village => Area { district: @district, division: @division }
  }
}

// Returns true if `other` is this area or is anywhere inside it.
pub fn Area.covers(self, other: Area) -> Bool {
  claim result
    == (other == self
      or other.parent() == self
      or other.parent()?.parent() == self
      or @level() is :nation)

  (@district == "" or @district == other.district)
    and (@division == "" or @division == other.division)
    and (@village == "" or @village == other.village)
}

pub fn Area.is_inside(self, other: Area) -> Bool { other != self and other.covers(self) }

pub spec fn Area.overlaps(self, other: Area) -> Bool { @covers(other) or other.covers(self) }

// The place directly inside this area that leads down to `inner`.
pub spec fn Area.toward(self, inner: Area) -> Area {
  claim if @covers(inner) and inner != self { result.parent() == self and result.covers(inner) }

  parent = inner.parent() else return inner
  if parent == self { return inner }
  grandparent = parent.parent() else return inner
  if grandparent == self { parent } else { grandparent }
}

pub Area is Shown {
  fn text(self) -> Text {
    var path: Text = nation_code
    for part in [@district, @division, @village] {
      if part != "" { path.add(".{part}") }
    }

    path
  }
}

pub Area is FromText {
  misfit = "must be an area, such as lk.ratnapura.elapatha"

  fn read(text: Str) -> Area? {
    parts = text.split('.').list()
    if parts.first() != nation_code or not parts.all(part => is_code(part)) { return none }
    match parts {
      [_] => Area {}
      [_, district] => Area { district }
      [_, district, division] => Area { district, division }
      [_, district, division, village] => Area { district, division, village }
      else => none
    }
  }
}
