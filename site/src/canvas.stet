import browser
import codec
import ./rules/picture { Picture }

// One for each width. Making a new one for every frame is slow.
var buffers = Map<u16, ImageData>()

// Makes a canvas hold exactly this picture.
pub fn show(canvas: HTMLCanvasElement, picture: Picture) {
  width = picture.width
  if canvas.width != width or canvas.height != width {
    canvas.width = width
    canvas.height = width
  }

  pen = canvas.get_context("2d") else panic("a canvas has a 2D context")
  pen.put_image_data(image_data(picture), 0, 0)
}

// The browser's other encoders wait for idle time, of which there's none while the drop is drawn.
pub fn to_png(picture: Picture) -> List<u8> {
  canvas = document.create_element("canvas")
  show(canvas, picture)
  address = canvas.to_data_url("image/png").as_text() else panic("an address is text")
  encoded = address.strip_prefix("data:image/png;base64,") else panic("a canvas can make a PNG")
  codec.from_base64(encoded) else panic("it's in base64")
}

pub fn from_png(png: [u8]) -> Picture {
  bitmap = await window.create_image_bitmap(Blob([Uint8Array(png)]))
  width = u16(bitmap.width)
  pen = OffscreenCanvas(width, width).get_context("2d") else panic("a new canvas has a 2D context")
  pen.draw_image(bitmap, 0, 0)
  Picture { width, bytes: pen.get_image_data(0, 0, width, width).data.list() }
}

pub fn offscreen(picture: Picture) -> OffscreenCanvas {
  canvas = OffscreenCanvas(picture.width, picture.width)
  pen = canvas.get_context("2d") else panic("a new canvas has a 2D context")
  pen.put_image_data(image_data(picture), 0, 0)
  canvas
}

// The next call may overwrite the result, so use it at once.
fn image_data(picture: Picture) -> ImageData {
  width = picture.width
  if not @buffers.has(width) { @buffers[width] = ImageData(width, width) }
  buffer = @buffers[width]
  buffer.data.update(bytes => bytes.copy_from(picture.bytes))
  buffer
}
