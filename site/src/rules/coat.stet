// How a breed looks. This never gives away how it moves.

pub table Wool | color: Literal | shade: Literal {
  snow         | "#fffdf7"      | "#d9d3c3"
  cream        | "#fbeecb"      | "#dcc592"
  honey        | "#f2c879"      | "#cf9a45"
  russet       | "#c97b4a"      | "#9a5430"
  rose         | "#f5cfc8"      | "#d99c96"
  blue         | "#bccde6"      | "#8aa1c6"
  slate        | "#8f959e"      | "#666c77"
  soot         | "#4d4850"      | "#332f36"
}

pub table Face | color: Literal {
  black        | "#37302f"
  brown        | "#7a4e33"
  pale         | "#ecd3b9"
}

pub type Horns = hornless | curled | tall
pub type Marking = plain | spots | saddle

pub data Coat { wool: Wool, face: Face, horns: Horns = :hornless, marking: Marking = :plain }
