import browser
import ../rules/picture { Picture }

// Makes a canvas hold exactly this picture.
pub fn show(canvas: HTMLCanvasElement, picture: Picture) {
  if canvas.width != picture.width {
    canvas.width = picture.width
    canvas.height = picture.width
  }

  pen = canvas.get_context("2d") else return
  pen.put_image_data(ImageData(Uint8ClampedArray(picture.bytes), picture.width), 0, 0)
}
