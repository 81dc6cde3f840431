// Left or right, as an animal faces. `sign` is that of a turn to that side.
pub table Side | sign: F64 {
  left         | -1.0
  right        | 1.0
}

pub fn Side.opposite(self) -> Side {
  if self == :left { :right } else { :left }
}
