import browser
import ./rules/picture { Picture }

// One for each width. Making a new one for every frame is slow.
var buffers = Map<u16, ImageData>()

// Makes a canvas hold exactly this picture.
pub fn show(canvas: HTMLCanvasElement, picture: Picture) {
  width = picture.width
  if canvas.width != width or canvas.height != width {
    canvas.width = width
    canvas.height = width
  }

  pen = canvas.get_context("2d") else return
  pen.put_image_data(image_data(picture), 0, 0)
}

pub fn to_png(picture: Picture) -> List<u8> {
  blob = await offscreen(picture).convert_to_blob(type: "image/png")
  (await blob.array_buffer()).list()
}

pub fn from_png(png: [u8]) -> Picture {
  bitmap = await window.create_image_bitmap(Blob([Uint8Array(png)]))
  width = u16(bitmap.width)
  pen = OffscreenCanvas(width, width).get_context("2d") else panic("a new canvas has a 2D context")
  pen.draw_image(bitmap, 0, 0)
  Picture { width, bytes: pen.get_image_data(0, 0, width, width).data.list() }
}

pub fn offscreen(picture: Picture) -> OffscreenCanvas {
  canvas = OffscreenCanvas(picture.width, picture.width)
  pen = canvas.get_context("2d") else panic("a new canvas has a 2D context")
  pen.put_image_data(image_data(picture), 0, 0)
  canvas
}

// The next call may overwrite the result, so use it at once.
fn image_data(picture: Picture) -> ImageData {
  width = picture.width
  if not @buffers.has(width) { @buffers[width] = ImageData(width, width) }
  buffer = @buffers[width]
  buffer.data.update(bytes => bytes.copy_from(picture.bytes))
  buffer
}
