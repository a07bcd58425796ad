// Makes a PNG of a piece, which is the same whatever the window shows.
import browser
import crc
import graphics { Sampler, create_texture_by_drawing }
import shading { Camera2d, black, transparent, vec2 }
import ../lace { Lace }
import ../piece { Piece }
import ./flat { flat_lens, lay_on_velvet }
import ./threads { Threads }

const pixels_per_millimeter = 4
const pixels_per_pitch = 2 * pixels_per_millimeter

// The threads are drawn this many times as large, which gives them their overs and unders. The
// widest picture then just fits a texture.
const enlargement = 2

// It's drawn a band at a time, to spare a phone's memory. Each has some more rows above it, whose
// threads cast shadows on it.
const band_height = 256
const overlap = pixels_per_pitch

const exact = Sampler { repeats: false, mipmaps: false }

pub fn of(piece: Piece) -> List<u8> {
  mount = piece.frame.mount()
  size = mount.size * pixels_per_pitch
  (width, height) = (size.x.to_int_clamped(), size.y.to_int_clamped())
  canvas = OffscreenCanvas(width, height)
  pen = canvas.get_context("2d", will_read_frequently: true) else panic("a new canvas has a pen")
  lace = piece.as_lace()
  for top in 0..height by band_height {
    rows = min(band_height, height - top)
    view = Camera2d {
      top_left: mount.top_left + vec2(0, F32(top - overlap) / pixels_per_pitch),
      size: vec2(mount.size.x, F32(rows + overlap) / pixels_per_pitch),
    }

    pixels = await draw_band(lace, view, width, rows + overlap)
    band = Uint8ClampedArray(Uint32Array(pixels[overlap * width..]).buffer)
    pen.put_image_data(ImageData(band, width, rows), 0, top)
  }

  with_true_size((await (await canvas.convert_to_blob()).array_buffer()).list())
}

fn draw_band(lace: Lace, view: Camera2d, width: Int, height: Int) -> List<u32> {
  lens = flat_lens(view, enlargement * height, 0)
  var threads = Threads()
  threads.update(lace, lens)
  work = create_texture_by_drawing(
    enlargement * width,
    enlargement * height,
    transparent,
    (edit pass) => threads.draw(edit pass, lens, is_for_print: true),
    sampler: exact,
  )
  band = create_texture_by_drawing(
    width,
    height,
    black.opaque(),
    (edit pass) => lay_on_velvet(edit pass, work, lens),
    format: :rgba8,
    sampler: exact,
  )
  await band.read()
}

// A PNG's signature and header always take this many bytes.
const header_size = 33

// Adds the chunk that tells a printer how many pixels make a meter.
fn with_true_size(png: [u8]) -> List<u8> {
  var chunk: List<u8> = concat(["pHYs"])
  for _ in 0..2 { chunk.put_be32(1000 * pixels_per_millimeter) }
  chunk.push(1)

  var marked: List<u8> = copy png[..header_size]
  marked.put_be32(u32(chunk.size - 4))
  marked.extend(chunk)
  marked.put_be32(crc.crc32(0, chunk))
  marked.extend(png[header_size..])
  marked
}
