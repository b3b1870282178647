// The dose on the ground, with one pixel for each cell.
import browser
import ../rules/land { columns, rows }
import ../state/playback
import ./colors { pixels_of }

pub view Paint() {
  task repaint {
    restart on playback.now

    await next_draw()
    canvas = document.element("canvas#paint")
    pen = canvas.get_context("2d") else return
    pen.put_image_data(ImageData(pixels_of(playback.now), columns, rows), 0, 0)
  }

  <canvas
    id="paint"
    width={columns}
    height={rows}
    role="img"
    aria-label="The dose on the ground"
  ></canvas>
}
