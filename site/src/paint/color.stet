import ../rules/genes { Pigment }
import ../rules/inks { Shade }

pub data Color { red: F64, green: F64, blue: F64 }

pub fn Color.new(hex: Int) -> Color {
  Color { red: F64(hex >> 16), green: F64((hex >> 8) & 255), blue: F64(hex & 255) }
}

pub fn Color.css(self, alpha: F64 = 1.0) -> Text {
  "rgb({@red.round()} {@green.round()} {@blue.round()} / {alpha})"
}

pub fn Color.toward(self, other: Color, share: F64) -> Color {
  Color {
    red: @red + (other.red - @red) * share,
    green: @green + (other.green - @green) * share,
    blue: @blue + (other.blue - @blue) * share,
  }
}

pub const white = Color(0xffffff)
pub const black = Color(0x000000)

pub table of_shade(shade: Shade) -> Color {
  :lampblack => Color(0x18161a)
  :midnight  => Color(0x1b2750)
  :oxblood   => Color(0x561a22)
  :sepia     => Color(0x54391a)
  :cobalt    => Color(0x1f56c4)
  :damson    => Color(0x6c2c8c)
  :crimson   => Color(0xc21d3a)
  :marmalade => Color(0xdb641c)
  :gold      => Color(0xcf9a0c)
  :verdigris => Color(0x17806a)
}

pub table of_pigment(pigment: Pigment) -> Color {
  :soot   => of_shade(:lampblack)
  :woad   => of_shade(:cobalt)
  :madder => of_shade(:crimson)
  :ochre  => of_shade(:gold)
}
