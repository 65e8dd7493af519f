// The page: a canvas that fills the window.
import browser
import ./page/session

view Page() {
  <main class="dark">
    <canvas
      role="img"
      aria-label="A forest floor, where wood ants stream along roads between their mounds and the trees."
      on.mount={session.show_on(element)}
    ></canvas>
    if session.has_gpu == false { <p class="no-gpu" role="alert">"This page needs WebGPU."</p> }
  </main>
}
