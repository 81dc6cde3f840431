// The colors that the canvases and the markup share.
import ../rules/gazelles { Gazelle }
import ../rules/sight { Signal }

pub const ink = "#2b2118"
pub const gold = "#f7b92e"
pub const cream = "#fff3d6"
pub const steel = "#b8c6cc"
pub const alarm = "#ff6b57"

pub table coat_of(gazelle: Gazelle) -> Literal {
  :dash   => "#ff7563"
  :ziggy  => "#5fd4e6"
  :hook   => "#f792c4"
  :whirl  => "#b69cf7"
  :dusty  => "#f0904f"
  :fibber => "#6f9cff"
}

pub table color_of(signal: Signal) -> Literal {
  :bearing    => "#ffd666"
  :drift      => "#6fe3d2"
  :size       => "#ff9a85"
  :looming    => "#d0b0ff"
  :off_center => "#b4e26a"
}
