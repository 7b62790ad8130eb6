import browser
import ./paint
import ./plan { first_plan }
import ./scene

fn show(canvas: HTMLCanvasElement) {
  pen = paint.fresh_pen(canvas) else return
  scene.draw_preview(pen, paint.size_of(canvas), first_plan, 400)
}

view Page() {
  <main>
    <h1>"A Pole for the Record"</h1>
    <canvas id="stage" role="img" aria-label="The stadium" on.mount={show(element)}></canvas>
  </main>
}
