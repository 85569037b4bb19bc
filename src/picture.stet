// A picture made of pixels, and how it's saved.
import parallel
import ./grid { Shape }
import ./window { Window }

pub data Pixel { red: u8, green: u8, blue: u8 }

pub data Picture { shape: Shape, pixels: List<Pixel> } where pixels.size == shape.size()

// Returns the part of the picture that's on the sheet, which is `beyond` wherever it reaches past.
pub fn Picture.cut(self, sheet: Window, beyond: Pixel) -> Picture {
  claim result.shape == sheet.shape

  // No seam shows: a cell keeps its color, whichever sheet it's on.
  claim every at, pixel in result.pixels {
    every cell, color in @pixels {
      if sheet.shape.x(at) + sheet.left == @shape.x(cell)
          and sheet.shape.y(at) + sheet.top == @shape.y(cell) {
        pixel == color
      }
    }
  }

  claim every at, pixel in result.pixels {
    if not @shape.has(sheet.shape.x(at) + sheet.left, sheet.shape.y(at) + sheet.top) {
      pixel == beyond
    }
  }

  pixels = parallel.filled_by(sheet.shape.size(), cell => {
    (x, y) = (sheet.left + sheet.shape.x(cell), sheet.top + sheet.shape.y(cell))
    if @shape.has(x, y) { @pixels[@shape.cell(x, y)] } else { beyond }
  })

  Picture { shape: sheet.shape, pixels }
}

// Returns the picture as a binary PPM file.
pub fn Picture.ppm(self) -> List<u8> {
  // The file is its header and then every pixel, in order.
  claim result.size > 3 * @pixels.size
  claim result[..result.size - 3 * @pixels.size]
    == "P6\n{@shape.columns} {@shape.rows}\n255\n".bytes
  claim holds_pixels(result, result.size - 3 * @pixels.size, @pixels)

  var file = "P6\n{@shape.columns} {@shape.rows}\n255\n".into_bytes()
  for pixel in @pixels { file.extend([pixel.red, pixel.green, pixel.blue]) }

  file
}

spec fn holds_pixels(file: [u8], start: Int, pixels: [Pixel]) -> Bool {
  0 <= start and start + 3 * pixels.size <= file.size and every at, pixel in pixels {
    file[start + 3 * at] == pixel.red
      and file[start + 3 * at + 1] == pixel.green
      and file[start + 3 * at + 2] == pixel.blue
  }
}

test "a PPM file has its header, and then three bytes for each pixel" {
  pixels: List<Pixel> = [
    Pixel { red: 'a', green: 'b', blue: 'c' },
    Pixel { red: 0, green: 9, blue: 10 },
  ]
  expect Picture { shape: Shape { columns: 2, rows: 1 }, pixels }.ppm()
    == "P6\n2 1\n255\nabc\0\t\n".bytes
}
