import browser
import ../rules/picture { Picture }

// One for each width. Making a new one for every frame is slow.
var buffers = Map<u16, ImageData>()

// Makes a canvas hold exactly this picture.
pub fn show(canvas: HTMLCanvasElement, picture: Picture) {
  width = picture.width
  if canvas.width != width or canvas.height != width {
    canvas.width = width
    canvas.height = width
  }

  if not @buffers.has(width) { @buffers[width] = ImageData(width, width) }
  buffer = @buffers[width]
  buffer.data.update(bytes => bytes.copy_from(picture.bytes))
  pen = canvas.get_context("2d") else return
  pen.put_image_data(buffer, 0, 0)
}
