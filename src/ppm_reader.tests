// Takes a PPM apart, for tests.

// `pixels` has a red, a green and a blue byte for each pixel, a row at a time from the top left.
pub data Raster { width: Int, height: Int, pixels: List<u8> }

// The header has to be exactly as the program writes it, and has to fit the pixels that follow.
pub fn Raster.read(file: [u8]) -> Raster {
  dimensions = file.split('\n').get(1) else panic("the header is missing")
  [width, height] = dimensions.words().filter_map(word => word.to_int())
    else panic("the header has no width and height")
  pixels = file.strip_prefix("P6\n{width} {height}\n255\n") else panic("the header is wrong")
  expect pixels.size == 3 * width * height
  Raster { width, height, pixels }
}

pub fn Raster.size(self) -> (Int, Int) { (@width, @height) }

pub fn Raster.color_at(self, column: Int, row: Int) -> [u8] {
  @pixels[3 * (row * @width + column)..][..3]
}
