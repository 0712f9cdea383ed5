// Each pattern has one color, on the metal, on its lines and on its meter.
import codec
import ./patterns { Pattern }

pub table color_of(pattern: Pattern) -> Literal {
  :halo   => "#45dcff"
  :seesaw => "#ff62a8"
  :clover => "#7df069"
  :star   => "#a98cff"
}

// Each part runs from 0 to 255.
pub data Rgb { red: F64, green: F64, blue: F64 }

pub fn rgb_of(pattern: Pattern) -> Rgb {
  text: Str = color_of(pattern)
  some([red, green, blue]) = codec.from_hex(text[1..]) else panic("a color is six hex digits")
  Rgb { red: F64(red), green: F64(green), blue: F64(blue) }
}
