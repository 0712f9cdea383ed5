// The canvas that shows the metal.
import browser
import ./camera
import ./gong { Gong }
import ./metal { Metal }

pub view Surface(gong: Gong) {
  fn keep_painting(canvas: HTMLCanvasElement) {
    pen = canvas.get_context("2d") else return
    (bronze, image) = (Metal(), ImageData(metal.columns, metal.rows))
    loop {
      shown = @latest
      image.data.update((edit pixels) => bronze.paint(shown, edit pixels))
      pen.put_image_data(image, 0, 0)
      await until @latest != shown
    }
  }

  live latest = gong

  <canvas
    width={metal.columns}
    height={metal.rows}
    aria-hidden="true"
    style.top="{100.0 * metal.top / camera.height}%"
    on.mount={await keep_painting(element)}
  ></canvas>
}
