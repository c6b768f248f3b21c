// A slow, plain matcher that the tests compare the library with. It works in Ints, keeps everything
// in lists, and calls nothing of the library's.

pub data Picture { width: Int, height: Int, pixels: List<u8> }

pub fn Picture.at(self, x: Int, y: Int) -> u8 { @pixels[y * @width + x] }

// Says whether each pixel of the 5 by 5 window around (x, y) is darker than its center.
pub fn pattern(picture: Picture, x: Int, y: Int) -> List<Bool> {
  var darker = List<Bool>()
  for dy in -2..=2 {
    for dx in -2..=2 {
      if dx != 0 or dy != 0 { darker.push(picture.at(x + dx, y + dy) < picture.at(x, y)) }
    }
  }

  darker
}
