import browser
import ../rules/picture { Picture }

// Makes a canvas hold exactly this picture.
pub fn show(canvas: HTMLCanvasElement, picture: Picture) {
  if canvas.width != picture.width {
    canvas.width = picture.width
    canvas.height = picture.width
  }

  pen = canvas.get_context("2d") else return
  bytes = Uint8ClampedArray(Uint32Array(picture.pixels).buffer)
  pen.put_image_data(ImageData(bytes, picture.width), 0, 0)
}
