// Why a call was refused.

// Callers match on this, so a new case would stop them compiling. Newer refusals have their own
// types.
pub type Problem =
  | bad_position(Int)
  | bad_face(Int)
  | no_sources
  | bad_source(Int)
  | bad_place
  | bad_direction
  | bad_length

pub Problem is Shown {
  fn text(self) -> Text {
    match self {
      :bad_position(vertex) =>
        "vertex {vertex} has a coordinate that isn't between -1e100 and 1e100"
      :bad_face(face) => "face {face} names a vertex that the mesh doesn't have"
      :no_sources => "there has to be at least one source"
      :bad_source(vertex) => "source {vertex} isn't a vertex of the mesh"
      :bad_place => "that place isn't on the mesh"
      :bad_direction => "that direction doesn't lead along the surface"
      :bad_length => "a walk's length has to be finite, and can't be negative"
    }
  }
}

pub data BadPoint {}

pub BadPoint is Shown {
  fn text(self) -> Text {
    "that point has a coordinate that isn't between -1e100 and 1e100"
  }
}

// The place at this index in a list of sources isn't on the mesh.
pub data SourceOffMesh { index: Int }

pub SourceOffMesh is Shown {
  fn text(self) -> Text { "the source at index {@index} isn't on the mesh" }
}

pub data BadLimit {}

pub BadLimit is Shown {
  fn text(self) -> Text { "a limit has to be a number, and can't be negative" }
}
